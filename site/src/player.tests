// What a player does and sees, for the page tests to share.
import test_tabs { BoundingBox, BrowserTab, css, open_tab, role, wait }
import ./rules/generator { generate }
import ./rules/samples { Recipe, candle_in, open_box, shut_box, snuff, unwind }
import ./rules/things { Spell }
import ./rules/words { describe }

// Sound needs Chromium, which is slow, so it's off unless a test turns it on.
pub fn open_game(address: Str = "/", browser: Str = "tab") -> BrowserTab {
  tab = open_tab(address, browser: browser)
  tab.store(:local, "undo-the-afternoon.sound", "false")
  tab.set_frame_rate(5)
  tab
}

pub fn choose(tab: BrowserTab, spell: Spell) {
  tab.click(role(:tab, spell.subject().name))
  tab.click(role(:button, describe(spell)))
}

pub fn caption(tab: BrowserTab) -> Text { tab.texts(css(".caption")).join("") }

// The picture's description of the room.
pub fn room_seen(tab: BrowserTab) -> Text { tab.attribute(css(".scene"), "aria-label") else "" }

// Where a thing is drawn, or none if it's out of sight.
pub fn place_of(tab: BrowserTab, thing: Str) -> Text? {
  target = css(".scene [data-thing={thing}]")
  if tab.count(target) == 0 { return none }
  (try tab.attribute(target, "transform")).cut_text(" scale").0
}

// Watches the afternoon to its end, and returns each caption that came up.
pub fn watch(tab: BrowserTab) -> List<Text> {
  tab.click("Watch the afternoon")
  var seen = List<Text>()
  while tab.is_visible("Pause") {
    if seen.last() != caption(tab) { seen.push(caption(tab)) }
    wait(1s)
  }

  seen
}

// The angle of the clock's hour hand.
pub fn hour_hand(tab: BrowserTab) -> Text { tab.attribute(css(".hour-hand"), "transform") else "" }

// At noon the wool is unwound, and the unlit candle is shut in the box. Pip winds the wool, opens
// the box, takes out the candle, shuts the box and lights the candle.
pub const candle_afternoon = "/?day=wednesday&seed=0"

// It wins with no spell wasted, though it isn't the exact reverse.
pub const candle_win: List<Spell> = [unwind, open_box, snuff, candle_in, shut_box]

// It has 12 spells on nine threads.
pub const sunday_afternoon = "/?day=sunday&seed=5"

pub fn sunday_win() -> List<Spell> { generate(:sunday, 5).undoing() }

// Watches the candle's afternoon, and writes this plan for it.
pub fn plan_for_candle(plan: [Spell]) -> BrowserTab { plan_for(candle_afternoon, plan) }

pub fn plan_for(address: Str, plan: [Spell]) -> BrowserTab {
  tab = open_game(address)
  watch_and_write(tab, plan)
  tab
}

pub fn watch_and_write(tab: BrowserTab, plan: [Spell]) {
  _ = watch(tab)
  for spell in plan { choose(tab, spell) }
}

pub fn cast(tab: BrowserTab) {
  tab.click("Cast the plan")
  tab.click("Skip to the end")
}

pub fn verdict(tab: BrowserTab) -> Text { tab.texts(css(".verdict h2")).join("") }

pub fn stars_won(tab: BrowserTab) -> Text? { tab.attribute(css(".verdict .stars"), "aria-label") }

// No time passes between the spells, so each one cuts the last one short.
pub fn make(recipe: Recipe) -> BrowserTab {
  tab = open_game()
  tab.click("Make an afternoon")
  for spell in recipe.arranging { choose(tab, spell) }
  tab.click("Start the clock")
  for spell in recipe.spells { choose(tab, spell) }
  tab
}

pub const first_room =
  "The shoe is untied. The wool is unwound. The cup is full. The candle is unlit. "
    + "The umbrella is open. The cat is asleep. The box is open. The basket is shut. The trunk is shut."

// The spells of the plan or of a maker's list.
pub fn listed(tab: BrowserTab) -> List<Text> { tab.texts(css(".line .words")) }

pub fn numbers(tab: BrowserTab) -> Text { tab.texts(css(".line .number-tag")).join(" ") }

// Presses a button that copies a link, and returns the link without its scheme and host.
pub fn copy_link(tab: BrowserTab, button: Str = "Copy the link") -> Text {
  tab.click(button)
  link = tab.copied() else ""
  expect link.starts_with("http")
  "/{link.cut_last('/').1 else ""}"
}

pub fn is_inside(inner: BoundingBox, outer: BoundingBox) -> Bool {
  inner.x >= outer.x - 0.5
    and inner.y >= outer.y - 0.5
    and inner.x + inner.width <= outer.x + outer.width + 0.5
    and inner.y + inner.height <= outer.y + outer.height + 0.5
}

// Whether the first match for `row` is wholly inside the part of `list` that shows.
pub fn is_in_sight(tab: BrowserTab, row: Str, list: Str) -> Bool {
  inner = tab.bounding_boxes(css(row))[0]
  outer = tab.bounding_box(css(list))
  inner.y >= outer.y - 1.0 and inner.y + inner.height <= outer.y + outer.height + 1.0
}
