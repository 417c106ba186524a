import test_tabs { css, role, wait }
import ../player {
  candle_win, cast, choose, open_game, plan_for, plan_for_candle, stars_won, verdict, watch,
}
import ../rules/generator { generate }
import ../rules/samples { unwind }

with test_tabs

test "the week's list gives each day its spells and its news, and Thursday brings the cat" {
  tab = open_game()
  expect tab.texts(css(".week .count")) == ["3", "4", "5", "6", "8", "10", "12"]
  expect tab.texts(css(".week li:nth-child(4) b")) == ["Thursday"]
  expect tab.texts(css(".week li:nth-child(4) small")) == ["The cat, who only moves when asleep."]
  tab.click("Thursday, 6 spells, 0 of 3 stars")
  _ = watch(tab)
  expect tab.texts(role(:tab)) == ["shoe", "wool", "cup", "candle", "cat", "box", "basket"]
}

test "a win's stars are kept, and a worse win doesn't lower them" {
  tab = plan_for_candle(candle_win)
  cast(tab)
  tab.reload()
  expect tab.is_visible("Wednesday, 5 spells, 3 of 3 stars") and tab.is_visible("3 of 21 stars")

  again = plan_for_candle([unwind] + candle_win)
  cast(again)
  again.click("The week")
  expect again.is_visible("3 of 21 stars")
  expect again.count(css(".week li:nth-child(3) .earned")) == 3 and again.count(css(".earned")) == 3
}

test "a win that's watched to its end is kept too" {
  tab = plan_for_candle(candle_win)
  tab.click("Cast the plan")
  wait(15s)
  tab.reload()
  expect tab.is_visible("Wednesday, 5 spells, 3 of 3 stars")
}

test "a win on the third try is shown and kept as one star" {
  tab = plan_for_candle(candle_win[..3])
  for spell in candle_win[3..] {
    cast(tab)
    tab.click("Mend the plan")
    choose(tab, spell)
  }

  cast(tab)
  expect stars_won(tab) == "1 of 3 stars"
  expect tab.is_visible("You mended it, with the diagram's help.")
  tab.reload()
  expect tab.is_visible("Wednesday, 5 spells, 1 of 3 stars") and tab.is_visible("1 of 21 stars")
}

test "a plan that's left while it's being cast earns nothing" {
  tab = plan_for_candle(candle_win)
  tab.click("Cast the plan")
  wait(2s)
  tab.click("The week")
  tab.click("Give it up")
  wait(15s)
  expect tab.is_visible("0 of 21 stars")
}

test "wins in three tabs at once are all kept, and the worse of two doesn't count" {
  best = plan_for_candle(candle_win)
  worse = plan_for_candle([unwind] + candle_win)
  monday = plan_for("/?day=monday&seed=1", generate(:monday, 1).undoing())
  for tab in [monday, best, worse] { tab.click("Cast the plan") }
  wait(20s)
  for tab in [monday, best, worse] {
    expect verdict(tab) == "It never happened."
    tab.click("The week")
    expect tab.is_visible("6 of 21 stars")
  }
}

test "a loss earns nothing, even after being shown how" {
  tab = plan_for_candle([unwind])
  cast(tab)
  tab.click("Show me how")
  wait(20s)
  tab.click("The week")
  expect tab.is_visible("0 of 21 stars")
}

test "scores that can't be read don't stop the game" {
  tab = open_game()
  tab.store(:local, "undo-the-afternoon.scores", `{"best":[["monday",2]]}`)
  tab.reload()
  expect tab.is_visible("Play Tuesday") and tab.is_visible("2 of 21 stars")
  tab.store(:local, "undo-the-afternoon.scores", `{"best":[["monday",99]]}`)
  tab.reload()
  expect tab.is_visible("Play Monday") and tab.is_visible("0 of 21 stars")
}
