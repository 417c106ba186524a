// What a player does and sees, for the page tests to share.
import test_tabs { BoundingBox, BrowserTab, css, open_tab, role, wait }
import ./rules/samples { Recipe, candle_in, open_box, shut_box, snuff, unwind }
import ./rules/things { Spell }
import ./rules/words { describe }

// Sound needs Chromium, which is slow, so it's off unless a test turns it on.
pub fn open_game(address: Str = "/", browser: Str = "tab") -> BrowserTab {
  tab = open_tab(address, browser: browser)
  tab.store(:local, "undo-the-afternoon.sound", "false")
  tab.set_frame_rate(5)
  tab
}

pub fn choose(tab: BrowserTab, spell: Spell) {
  tab.click(role(:tab, spell.subject().name))
  tab.click(role(:button, describe(spell)))
}

pub fn caption(tab: BrowserTab) -> Text { tab.texts(css(".caption")).join("") }

// The picture's description of the room.
pub fn room_seen(tab: BrowserTab) -> Text { tab.attribute(css(".scene"), "aria-label") else "" }

// Where a thing is drawn, or none if it's out of sight.
pub fn place_of(tab: BrowserTab, thing: Str) -> Text? {
  target = css(".scene [data-thing={thing}]")
  if tab.count(target) == 0 { return none }
  (try tab.attribute(target, "transform")).cut_text(" scale").0
}

// Watches the afternoon to its end, and returns each caption that came up.
pub fn watch(tab: BrowserTab) -> List<Text> {
  tab.click("Watch the afternoon")
  var seen = List<Text>()
  while tab.is_visible("Pause") {
    if seen.last() != caption(tab) { seen.push(caption(tab)) }
    wait(1s)
  }

  seen
}

// The angle of the clock's hour hand.
pub fn hour_hand(tab: BrowserTab) -> Text { tab.attribute(css(".hour-hand"), "transform") else "" }

// At noon the wool is unwound, and the unlit candle is shut in the box. Pip winds the wool, opens
// the box, takes out the candle, shuts the box and lights the candle.
pub const candle_afternoon = "/?day=wednesday&seed=0"

// It wins with no spell wasted, though it isn't the exact reverse.
pub const candle_win: List<Spell> = [unwind, open_box, snuff, candle_in, shut_box]

// Watches the candle's afternoon, and writes this plan for it.
pub fn plan_for_candle(plan: [Spell]) -> BrowserTab { plan_for(candle_afternoon, plan) }

pub fn plan_for(address: Str, plan: [Spell]) -> BrowserTab {
  tab = open_game(address)
  watch_and_write(tab, plan)
  tab
}

pub fn watch_and_write(tab: BrowserTab, plan: [Spell]) {
  _ = watch(tab)
  for spell in plan { choose(tab, spell) }
}

pub type Grip = keys | clicked_handle | tapped_handle | mouse | finger

pub fn handle(at: Int) -> Text { css(".scroll li:nth-child({at + 1}) > button") }

// Lifts a row of a plan or a maker's list, and takes it to another place without putting it down.
pub fn hold(tab: BrowserTab, grip: Grip, from: Int, to: Int) {
  match grip {
    :keys => tab.press_in(handle(from), "space")
    :clicked_handle => tab.click(handle(from))
    :tapped_handle => tab.tap(handle(from))
    :mouse => {
      tab.hover(handle(from))
      tab.pointer_down()
      tab.point_at(css(".scroll ul"), 10.0, top_of_row(tab, to))
    }
    :finger => {
      tab.finger_down(handle(from), 10.0, 10.0)
      tab.finger_move(css(".scroll ul"), 10.0, top_of_row(tab, to))
    }
  }

  if grip is not :mouse | :finger {
    for _ in 0..(to - from).abs() {
      tab.press(if to < from { "up" } else { "down" })
    }
  }
}

fn top_of_row(tab: BrowserTab, at: Int) -> F64 {
  tab.bounding_box(handle(at)).y - tab.bounding_box(css(".scroll ul")).y
}

pub fn cast(tab: BrowserTab) {
  tab.click("Cast the plan")
  tab.click("Skip to the end")
}

pub fn verdict(tab: BrowserTab) -> Text { tab.texts(css(".verdict h2")).join("") }

pub fn stars_won(tab: BrowserTab) -> Text? { tab.attribute(css(".verdict .stars"), "aria-label") }

// No time passes between the spells, so each one cuts the last one short.
pub fn make(recipe: Recipe) -> BrowserTab {
  tab = open_game()
  tab.click("Make an afternoon")
  for spell in recipe.arranging { choose(tab, spell) }
  tab.click("Start the clock")
  for spell in recipe.spells { choose(tab, spell) }
  tab
}

pub const first_room =
  "The shoe is untied. The wool is unwound. The cup is full. The candle is unlit. "
    + "The umbrella is open. The cat is asleep. The box is open. The basket is shut. The trunk is shut."

pub fn listed(tab: BrowserTab) -> List<Text> { tab.texts(css(".listed .words")) }

// Presses a button that copies a link, and returns the link without its scheme and host.
pub fn copy_link(tab: BrowserTab, button: Str = "Copy the link") -> Text {
  tab.click(button)
  link = tab.copied() else ""
  expect link.starts_with("http")
  "/{link.cut_last('/').1 else ""}"
}

pub fn is_inside(inner: BoundingBox, outer: BoundingBox) -> Bool {
  inner.x >= outer.x - 0.5
    and inner.y >= outer.y - 0.5
    and inner.x + inner.width <= outer.x + outer.width + 0.5
    and inner.y + inner.height <= outer.y + outer.height + 0.5
}
