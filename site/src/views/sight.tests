import test_tabs { BrowserTab, css, wait }
import ../player { cast, choose, open_game }
import ../rules/generator { generate }
import ../rules/things { Spell }

with test_tabs

const sunday_afternoon = "/?day=sunday&seed=5"

fn perfect_plan() -> List<Spell> { generate(:sunday, 5).undoing() }

fn plan_for_sunday(plan: [Spell]) -> BrowserTab {
  tab = open_game(sunday_afternoon)
  tab.click("Watch the afternoon")
  wait(40s)
  for spell in plan { choose(tab, spell) }
  tab
}

// Whether the first match for `row` is wholly inside the part of `list` that shows.
fn is_in_sight(tab: BrowserTab, row: Str, list: Str) -> Bool {
  inner = tab.bounding_boxes(css(row))[0]
  outer = tab.bounding_box(css(list))
  inner.y >= outer.y - 1.0 and inner.y + inner.height <= outer.y + outer.height + 1.0
}

test "the mess that lost a long plan can be seen without scrolling" {
  set_time_limit(120s)
  tab = plan_for_sunday(perfect_plan() + [:turn(:cup, true)])
  cast(tab)
  expect tab.texts(css(".extras li")) == ["Fill the cup Your step 13 made a new mess."]
  expect is_in_sight(tab, ".extras li", ".diagram")
}
