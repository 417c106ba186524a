// The notice that gives a link which the browser wouldn't copy.
import test_tabs { BoundingBox, BrowserTab, css, wait }
import ../player { choose, make, stars_won }
import ../rules/samples { Recipe, drain, light, shut_box, tie, wake, wind }
import ./share { Copier }

data DeniedCopier {}

DeniedCopier is Copier {
  fn write(self, _text: Text) -> Copier.write { :refused }
}

with test_tabs, Copier = DeniedCopier {}

const notice = ".toast, .uncopied"

fn is_inside(inner: BoundingBox, outer: BoundingBox) -> Bool {
  inner.x >= outer.x - 0.5
    and inner.y >= outer.y - 0.5
    and inner.x + inner.width <= outer.x + outer.width + 0.5
    and inner.y + inner.height <= outer.y + outer.height + 0.5
}

fn expect_readable(tab: BrowserTab, query: Str, width: Int, height: Int) {
  window = BoundingBox { x: 0.0, y: 0.0, width: F64(width), height: F64(height) }
  expect tab.has_text(css(notice), "The link couldn't be copied. It's http")
  expect tab.has_text(css(notice), "/?{query}")
  expect is_inside(tab.bounding_box(css(notice)), window)
  expect is_inside(tab.bounding_box("Dismiss"), window)
  expect not tab.overflows_horizontally(css(notice)) and not tab.overflows_horizontally(css("html"))
}

const nested_box = Recipe {
  spells: [
    tie, wind, drain, light, :turn(:umbrella, false), wake, shut_box,
    :turn(:basket, true), :put_in(:box, :basket), :turn(:basket, false),
    :turn(:trunk, true), :put_in(:basket, :trunk), :turn(:trunk, false),
  ],
}

test "a link that can't be copied can be read, and doesn't keep the friend from casting" {
  set_time_limit(120s)
  (width, height) = each((390, 800), (320, 640), (1280, 800))
  tab = make(nested_box)
  tab.resize(width, height)
  tab.tap("Copy the link")
  expect_readable(tab, "made=1300101010001234567678781101010150170980", width, height)
  tab.tap("Dismiss")
  expect tab.count(css(notice)) == 0

  tab.tap("Copy the link")
  tab.tap("Hand it over")
  tab.click("Watch the afternoon")
  wait(40s)
  for spell in reverse nested_box.spells { choose(tab, spell.opposite()) }
  tab.scroll_by(css("html"), 0, 2000)
  tab.tap("Cast the plan")
  tab.click("Skip to the end")
  expect stars_won(tab) == "3 of 3 stars"
}
