import test_tabs { css }
import ../player { plan_for_candle, snuff, unwind }

with test_tabs

test "one stray click on the week doesn't throw a plan away" {
  tab = plan_for_candle([snuff, unwind])
  tab.click("The week")
  expect tab.texts(css(".line .words")) == ["Snuff the candle", "Unwind the wool"]
}
