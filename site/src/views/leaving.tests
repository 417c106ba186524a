import test_tabs { BrowserTab, wait }
import ../player {
  candle_afternoon, candle_win, caption, cast, listed, make, open_game, plan_for_candle, watch,
  watch_and_write,
}
import ../rules/round { Phase }
import ../rules/samples { Recipe, boxed_shoe, boxed_shoe_code, shut_box, snuff, tie, unwind }

with test_tabs

test "one stray click on the week doesn't throw a plan away" {
  tab = plan_for_candle([snuff, unwind])
  tab.click("The week")
  tab.click("Keep playing")
  expect listed(tab) == ["Snuff the candle", "Unwind the wool"]
}

test "no spell goes by while the question is up" {
  tab = open_game(candle_afternoon)
  tab.click("Watch the afternoon")
  wait(1s)
  tab.click("The week")
  wait(30s)
  tab.press("escape")
  expect caption(tab) == "Wind the wool."
  tab.click("Go on")
  wait(3s)
  expect caption(tab) == "Open the box."
}

test "a plan that wins while the question is up keeps its stars, whatever the answer" {
  tab = plan_for_candle(candle_win)
  tab.click("Cast the plan")
  tab.click("The week")
  wait(15s)
  tab.click(each("Give it up", "Keep playing"))
  tab.reload()
  expect tab.is_visible("3 of 21 stars")
}

// Each way out is tried in a tab of its own, which `set_up` opens.
fn try_every_way_out(set_up: fn() -> BrowserTab, should_ask: Bool) {
  tab = set_up()
  tab.click("The week")
  expect tab.is_visible("Give up this afternoon?") == should_ask
  expect tab.is_visible("Play Monday") != should_ask

  reloaded = set_up()
  reloaded.reload()
  expect reloaded.browser_messages().has("Leave site?") == should_ask

  replaced = set_up()
  replaced.visit("/?day=monday&seed=1")
  expect replaced.browser_messages().has("Leave site?") == should_ask
}

// A round that's in any phase, or is being mended.
type Stop = at(Phase) | mending

fn play_until(stop: Stop) -> BrowserTab {
  tab = open_game(candle_afternoon)
  if stop == :at(:ready) { return tab }
  if stop == :at(:watching) {
    tab.click("Watch the afternoon")
    return tab
  }

  watch_and_write(tab, [snuff])
  if stop == :at(:planning) { return tab }
  tab.click("Cast the plan")
  if stop == :at(:casting) { return tab }
  tab.click("Skip to the end")
  if stop == :mending { tab.click("Mend the plan") }
  tab
}

test "every way out asks first, from the first spell until the verdict, and only then" {
  (stop, should_ask) = each(
    (Stop.at(:ready), false),
    (Stop.at(:watching), true),
    (Stop.at(:planning), true),
    (Stop.at(:casting), true),
    (Stop.at(:reviewing), false),
    (Stop.mending, true),
  )
  try_every_way_out(() => play_until(stop), should_ask)
}

fn make_one_spell(is_kept: Bool) -> BrowserTab {
  tab = make(Recipe { arranging: [shut_box], spells: [tie] })
  if not is_kept { tab.click("Rub out the last spell") }
  tab
}

test "every way out asks a maker first while the list has a spell, and only then" {
  should_ask = each(true, false)
  try_every_way_out(() => make_one_spell(should_ask), should_ask)
}

test "a maker who stays keeps the list, and one who leaves isn't asked again" {
  tab = make_one_spell(true)
  tab.click("The week")
  tab.click("Keep playing")
  expect listed(tab) == ["Tie the shoe"]
  tab.click("The week")
  tab.click("Give it up")
  expect tab.is_visible("Play Monday")
  tab.reload()
  expect not tab.browser_messages().has("Leave site?")
}

type Arrival = handed_over | linked | handed_over_and_judged | day_after_handing_over

fn arrive(arrival: Arrival) -> BrowserTab {
  if arrival == :linked { return open_game("/?made={boxed_shoe_code}") }
  tab = make(boxed_shoe)
  tab.click("Hand it over")
  if arrival == :handed_over_and_judged {
    watch_and_write(tab, [snuff])
    cast(tab)
  }

  if arrival == :day_after_handing_over {
    for button in ["The week", "Give it up", "Play Monday"] { tab.click(button) }
  }

  tab
}

test "every way out asks before the first spell only if the round was handed over" {
  set_time_limit(120s)
  arrival = Arrival.all[each(0..4)]
  try_every_way_out(() => arrive(arrival), should_ask: arrival == :handed_over)
}

test "a friend who stays finds the round that was handed over still ready to watch" {
  tab = arrive(:handed_over)
  tab.click("The week")
  tab.click("Keep playing")
  wait(5s)
  expect watch(tab)
    == ["Tie the shoe.", "Put the shoe in the box.", "Shut the box.", "Light the candle."]
}

test "the question names a maker's list, and otherwise a plan" {
  for (tab, loss) in [
    (make_one_spell(true), "list"),
    (play_until(:at(:planning)), "plan"),
    (arrive(:handed_over), "plan"),
  ] {
    tab.click("The week")
    expect tab.is_visible("You can't come back to it, or to your {loss}.")
  }
}
