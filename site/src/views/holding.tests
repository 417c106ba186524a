// Casting while a step of the plan is being held.
import test_tabs { BrowserTab, css, wait }
import ../player { candle_in, carry, cast, plan_for_candle, snuff, stars_won, unwind, verdict }
import ../rules/samples { open_box, shut_box }

with test_tabs

const cast_button = ".scroll .grand"

// These press where the button is, as a person can whether or not it's disabled.
fn click_cast(tab: BrowserTab) {
  tab.point_at(css(cast_button), 40.0, 20.0)
  tab.pointer_down()
  wait(200ms)
  tab.pointer_up()
}

fn tap_cast(tab: BrowserTab) {
  tab.finger_down(css(cast_button), 40.0, 20.0, finger: 2)
  wait(200ms)
  tab.finger_up(finger: 2)
}

// The rows show a winning order, and the order that was written loses.
fn holding_the_last_step() -> BrowserTab {
  tab = plan_for_candle([unwind, snuff, candle_in, shut_box, open_box])
  carry(tab, open_box, "up", 2)
  click_cast(tab)
  expect tab.is_visible("Pip cast 5 spells. You've written 5.")
  tap_cast(tab)
  expect tab.is_visible("Pip cast 5 spells. You've written 5.")
  tab
}

test "nothing is cast until a held step is put down, and the first try is kept" {
  set_time_limit(120s)
  tab = holding_the_last_step()
  tab.press("space")
  cast(tab)
  expect stars_won(tab) == "3 of 3 stars"
}

test "a held step that's let go of by Escape goes back, and the plan is cast as it was" {
  set_time_limit(120s)
  tab = holding_the_last_step()
  tab.press("escape")
  cast(tab)
  expect verdict(tab) == "Not quite: 2 things aren't as they were."
  expect tab.texts(css(".steps .blocked small")) == [
    "Your step 3 was blocked. The box is shut.",
    "Your step 4 was blocked. The box is already shut.",
  ]
}
