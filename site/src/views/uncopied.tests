// The notice that gives a link which the browser wouldn't copy.
import test_tabs { BoundingBox, BrowserTab, css, wait }
import ../player { cast, choose, is_inside, make, plan_for, stars_won, watch_and_write }
import ../rules/samples {
  Recipe, all_the_mischief, boxed_shoe, boxed_shoe_code, light, mischief_code, nested_box, snuff,
}
import ./share { Copier }

data DeniedCopier {}

DeniedCopier is Copier {
  fn write(self, _text: Text) -> Copier.write { :refused }
}

with test_tabs, Copier = DeniedCopier {}

const notice = ".uncopied"

fn expect_readable(tab: BrowserTab, query: Str, width: Int, height: Int) {
  window = BoundingBox { x: 0.0, y: 0.0, width: F64(width), height: F64(height) }
  expect tab.has_text(css(notice), "The link couldn't be copied. It's http")
  expect tab.has_text(css(notice), "/?{query}")
  expect is_inside(tab.bounding_box(css(notice)), window)
  expect is_inside(tab.bounding_box("Dismiss"), window)
  expect not tab.overflows_horizontally(css(notice)) and not tab.overflows_horizontally(css("html"))
}

test "a link that can't be copied can be read, and doesn't keep the friend from casting" {
  set_time_limit(120s)
  (width, height) = each((390, 800), (320, 640), (1280, 800))
  tab = make(nested_box)
  tab.resize(width, height)
  tab.tap("Copy the link")
  expect_readable(tab, "made=1300101010001234567678781101010150170980", width, height)
  tab.tap("Dismiss")
  expect tab.count(css(notice)) == 0

  tab.tap("Copy the link")
  tab.tap("Hand it over")
  watch_and_write(tab, nested_box.spells.reversed().map(spell => spell.opposite()))
  tab.scroll_by(css("html"), 0, 2000)
  tab.tap("Cast the plan")
  tab.click("Skip to the end")
  expect stars_won(tab) == "3 of 3 stars"
}

// On each screen it's asked for twice, as someone would who had missed the first answer.
fn expect_harmless(tab: BrowserTab, button: Str, query: Str) {
  for (width, height) in [(260, 533), (320, 640), (390, 800), (800, 390), (1280, 800)] {
    tab.resize(width, height)
    for _ in 0..2 { tab.click(button) }
    expect tab.count(css(notice)) == 1
    expect_readable(tab, query, width, height)
    (box, dismiss) = (tab.bounding_box(css(notice)), tab.bounding_box("Dismiss"))

    // The list stands for its rows, some of which are scrolled out of sight behind its edge.
    controls = tab.bounding_boxes(css("button:not(.lines *, .diagram *), .lines, .diagram"))
    expect controls.filter(other => other.overlaps(box)) == [dismiss]
    tab.tap("Dismiss")
    expect tab.count(css(notice)) == 0
  }
}

test "on any screen, a maker's longest link can be read, and covers no button" {
  set_time_limit(120s)
  expect_harmless(make(all_the_mischief), "Copy the link", "made={mischief_code}")
}

test "on any screen, a dare's link can be read, covers no button, and goes with the verdict" {
  set_time_limit(120s)
  query = each("made={mischief_code}", "day=wednesday&seed=4294967295")
  tab = plan_for("/?{query}", [snuff])
  cast(tab)
  expect_harmless(tab, "Dare a friend", query)
  tab.click("Dare a friend")
  tab.click("Mend the plan")
  expect tab.count(css(notice)) == 0
}

test "the notice stays until the list changes, and so never gives the link of another list" {
  set_time_limit(120s)
  tab = make(Recipe { spells: boxed_shoe.spells[..3] })
  tab.click("Copy the link")
  wait(1m)
  expect tab.count(css(notice)) == 1
  choose(tab, light)
  expect tab.count(css(notice)) == 0
  tab.click("Copy the link")
  expect tab.has_text(css(notice), "/?made={boxed_shoe_code}")
}

test "the notice goes if another try copies the link" {
  tab = make(boxed_shoe)
  tab.click("Copy the link")
  expect tab.count(css(notice)) == 1
  Copier.write.answer_next(:copied)
  tab.click("Copy the link")
  expect tab.is_visible("Copied a link to this very afternoon.")
  expect not tab.has_text(css("body"), "couldn't be copied")
}
