import test_tabs { BrowserTab, css }
import ../player { candle_win, caption, cast, choose, hour_hand, plan_for_candle, watch }
import ../rules/samples { snuff, unwind }

with test_tabs

fn mood(tab: BrowserTab) -> Text { tab.attribute(css("[data-mood]"), "data-mood") else "" }

test "the caption, the clock and Pip all agree that a win is a win" {
  tab = plan_for_candle(candle_win)
  cast(tab)
  expect tab.is_visible("First try, and not a spell wasted.")
  expect caption(tab) == "Noon again, and everything is exactly as it was."
  expect hour_hand(tab) == "rotate(0.0)" and mood(tab) == "delighted"
}

test "after a loss, the clock shows how much is left to undo" {
  tab = plan_for_candle([unwind, snuff])
  cast(tab)
  expect caption(tab) == "This is the room as your plan leaves it."
  expect hour_hand(tab) == "rotate(108.0)" and mood(tab) == "sheepish"
}

test "another go at the same day is a new afternoon each time, after a win or a loss" {
  tab = plan_for_candle(candle_win)
  var afternoons = Set<List<Text>>()
  for _ in 0..3 {
    cast(tab)
    tab.click("Another Wednesday")
    expect caption(tab) == "Noon on Wednesday. This is how the room has to end up."
    _ = afternoons.add(watch(tab))
    expect tab.is_visible("Pip cast 5 spells. You've written 0.")
    choose(tab, snuff)
  }

  expect afternoons.size == 3
}

test "the verdict pictures a thing as it is now, and says how it was at noon" {
  tab = plan_for_candle([unwind])
  cast(tab)
  expect tab.texts(css(".wrong li")) == ["The candle is lit. At noon it was unlit and in the box."]
  expect tab.count(css(".wrong .flame")) == 1
}
