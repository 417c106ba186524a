import test_tabs { css, wait }
import ../player { candle_afternoon, caption, make, open_game, plan_for_candle, verdict }
import ../rules/samples { boxed_shoe, snuff }

with test_tabs

test "opening the help pauses the afternoon, so that no spell is missed" {
  tab = open_game(candle_afternoon)
  tab.click("Watch the afternoon")
  wait(1s)
  tab.click("How to play")
  expect tab.is_visible("The rules of the room")
  wait(30s)
  tab.click("Got it")
  expect not tab.is_visible("The rules of the room")
  expect caption(tab) == "Wind the wool." and tab.is_visible("Go on")
}

test "opening the help doesn't strand a plan that's being cast" {
  tab = plan_for_candle([snuff])
  tab.click("Cast the plan")
  tab.click("How to play")
  tab.press("escape")
  wait(5s)
  expect verdict(tab).starts_with("Not quite")
}

test "the help explains making, and a maker can read it without losing the list" {
  tab = make(boxed_shoe)
  tab.click("How to play")
  expect tab.is_visible("Making an afternoon")
  expect tab.texts(css(".help ol:last-of-type b"))
    == ["Arrange noon.", "Make mischief.", "Pass it on."]
  expect tab.has_text(css(".help"), "strike out any spell or move it up or down")
  tab.click("Got it")
  expect tab.count(css(".lines li")) == 4
}
