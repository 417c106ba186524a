// Casting while a step of the plan is being held.
import test_tabs { BrowserTab, css, wait }
import ../player { Grip, cast, hold, plan_for_candle, stars_won, verdict }
import ../rules/samples { candle_in, open_box, shut_box, snuff, unwind }
import ../rules/words { describe }

with test_tabs

// A tab won't press a disabled button, as a person can. So they aim at its place on the paper.
fn middle_of_cast(tab: BrowserTab) -> (F64, F64) {
  (paper, button) = (tab.bounding_box(css(".scroll")), tab.bounding_box("Cast the plan"))
  (button.x - paper.x + button.width / 2.0, button.y - paper.y + button.height / 2.0)
}

fn click_cast(tab: BrowserTab) {
  (x, y) = middle_of_cast(tab)
  tab.point_at(css(".scroll"), x, y)
  tab.pointer_down()
  wait(200ms)
  tab.pointer_up()
}

fn tap_cast(tab: BrowserTab) {
  (x, y) = middle_of_cast(tab)
  tab.finger_down(css(".scroll"), x, y, finger: 2)
  wait(200ms)
  tab.finger_up(finger: 2)
}

// The rows show a winning order, and the order that was written loses.
fn holding_the_last_step() -> BrowserTab {
  tab = plan_for_candle([unwind, snuff, candle_in, shut_box, open_box])
  hold(tab, :keys, from: 4, to: 2)
  click_cast(tab)
  expect tab.is_visible("Pip cast 5 spells. You've written 5.")
  tap_cast(tab)
  expect tab.is_visible("Pip cast 5 spells. You've written 5.")
  tab
}

test "nothing is cast until a held step is put down, and the first try is kept" {
  set_time_limit(120s)
  tab = holding_the_last_step()
  tab.press_in("Move Open the box", "space")
  cast(tab)
  expect stars_won(tab) == "3 of 3 stars"
}

test "a held step that's let go of by Escape goes back, and the plan is cast as it was" {
  set_time_limit(120s)
  tab = holding_the_last_step()
  tab.press_in("Move Open the box", "escape")
  cast(tab)
  expect verdict(tab) == "Not quite: 2 things aren't as they were."
  expect tab.texts(css(".steps .blocked small")) == [
    "Your step 3 was blocked. The box is shut.",
    "Your step 4 was blocked. The box is already shut.",
  ]
}

// The rows as they're drawn, from the top.
fn showing(tab: BrowserTab) -> List<Text> {
  (words, boxes) = (tab.texts(css(".line .words")), tab.bounding_boxes(css(".line .words")))
  List.filled_by(words.size, at => at).sorted_by(at => boxes[at].y).map(at => words[at])
}

type Press = click | tap | enter

test "however a step is held and the button is pressed, no order is cast that isn't showing" {
  set_time_limit(120s)
  grip = each(Grip.all)

  // There's only one mouse.
  press = each(Press.all.filter(press => not (grip == :mouse and press == :click)))
  tab = plan_for_candle([unwind, snuff, open_box])
  tab.focus("Cast the plan")
  hold(tab, grip, from: 2, to: 0)
  wait(1s)
  seen = showing(tab)
  expect seen == [open_box, unwind, snuff].map(describe)

  match press {
    :click => click_cast(tab)
    :tap => tap_cast(tab)
    :enter => tab.press("enter")
  }

  expect tab.is_visible("Cast the plan") and showing(tab) == seen
}

test "a step that's held in its own place doesn't stop the plan from being cast" {
  set_time_limit(120s)
  tab = plan_for_candle([unwind, snuff])
  hold(tab, :keys, from: 1, to: 0)
  tab.press("down")
  click_cast(tab)
  expect tab.is_visible("Skip to the end") and showing(tab) == [unwind, snuff].map(describe)
}
