import test_tabs { wait }
import ../player { candle_afternoon, choose, open_game, verdict, watch }
import ../rules/samples { candle_in, open_box, shut_box, snuff, unwind }
import ../rules/tunes { blocked_tune, tune, winning_tune }

data DeafSpeaker {}

DeafSpeaker is Speaker {
  fn play(self, _tune: List<Int>) {}
}

with test_tabs, Speaker = DeafSpeaker {}

test "each spell, a block and a win are heard while the sound is on, and none while it's off" {
  is_on = each(true, false)
  tab = open_game(candle_afternoon)

  // It starts off, and is turned both ways.
  for _ in 0..if is_on { 1 } else { 2 } { tab.click("Sound") }
  _ = watch(tab)
  plan = [snuff, shut_box, open_box, candle_in, shut_box, unwind]
  for spell in plan { choose(tab, spell) }
  tab.click("Cast the plan")
  wait(20s)
  expect verdict(tab) == "It never happened."

  pips = [unwind, shut_box, candle_in, open_box, snuff].map(spell => tune(spell.opposite()))
  players = [tune(snuff), blocked_tune] + plan[2..].map(tune)
  heard = Speaker.play.calls.map(call => call.args.tune)
  expect heard == if is_on { pips + players + [winning_tune] } else { [] }
}
