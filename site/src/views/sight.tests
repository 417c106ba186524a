import test_tabs { BrowserTab, css, wait }
import ../player { cast, choose, listed, make, open_game, plan_for }
import ../rules/generator { generate }
import ../rules/samples { Recipe, all_the_mischief, tie, wind }
import ../rules/things { Spell }

with test_tabs

const sunday_afternoon = "/?day=sunday&seed=5"

fn sunday_win() -> List<Spell> { generate(:sunday, 5).undoing() }

// Whether the first match for `row` is wholly inside the part of `list` that shows.
fn is_in_sight(tab: BrowserTab, row: Str, list: Str) -> Bool {
  inner = tab.bounding_boxes(css(row))[0]
  outer = tab.bounding_box(css(list))
  inner.y >= outer.y - 1.0 and inner.y + inner.height <= outer.y + outer.height + 1.0
}

test "the mess that lost a long plan can be seen without scrolling" {
  set_time_limit(120s)
  tab = plan_for(sunday_afternoon, sunday_win() + [:turn(:cup, true)])
  cast(tab)
  expect tab.texts(css(".extras li")) == ["Fill the cup Your step 13 made a new mess."]
  expect is_in_sight(tab, ".extras li", ".diagram")
}

// These are ways to lose with few faults or many, in the steps or after them.
fn losing_plans() -> List<List<Spell>> {
  good = sunday_win()
  [good[1..], good[..11], good[..1], good.reversed(), good + [:turn(:shoe, false)]]
}

test "however a plan loses, the diagram opens with its first fault in sight" {
  set_time_limit(120s)
  tab = plan_for(sunday_afternoon, losing_plans()[each(0..5)])
  tab.resize(1366, 625)
  cast(tab)
  fault = ".steps li:not(.undone), .extras .blocked"
  expect is_in_sight(tab, fault, ".diagram")
  expect not tab.bounding_boxes(css(fault))[0].overlaps(tab.bounding_box(css(".spools")))
}

// Looks twice or more at each of the spells that are acted out, for as long as there's a row for
// it.
fn expect_to_follow(tab: BrowserTab, row: Str, list: Str, spells: Int) {
  var seen = Set<List<Text>>()
  while tab.count(css(row)) > 0 {
    _ = seen.add(tab.texts(css(row)))
    expect is_in_sight(tab, row, list) and tab.bounding_box(css(".theater")).y >= 0.0
    wait(700ms)
  }

  expect seen.size == spells
}

test "the spell that's being acted out stays in sight in every list, and so does the room" {
  set_time_limit(120s)
  (width, height) = each((1024, 500), (360, 640))
  tab = open_game(sunday_afternoon)
  tab.resize(width, height)
  tab.click("Watch the afternoon")
  expect_to_follow(tab, ".ink li:has(b)", ".scroll", 12)

  for spell in sunday_win() + [:turn(:cup, true)] { choose(tab, spell) }
  tab.click("Cast the plan")
  expect_to_follow(tab, ".line[aria-current]", ".lines", 13)

  tab.click("Show me how")
  expect_to_follow(tab, ".steps [aria-current]", ".diagram", 12)
}

test "the end of a maker's long list is in sight" {
  set_time_limit(120s)
  tab = make(all_the_mischief)
  expect is_in_sight(tab, ".listed li:last-child", ".listed")
  expect not is_in_sight(tab, ".listed li:first-child", ".listed")
}

test "a maker's long list stays where it is as it's tidied, but follows its end" {
  set_time_limit(120s)
  unpacking = all_the_mischief.spells[..14]
  tab = make(Recipe { ..all_the_mischief, spells: [tie, unpacking[0], wind] + unpacking[1..] })
  tab.scroll_by(css(".listed"), 0, -2000)
  tab.click("Strike out spell 1")
  tab.drag(css(".words", text: "Wind the wool"), css(".words", text: "Open the trunk"))
  expect listed(tab)[0] == "Wind the wool"
  expect is_in_sight(tab, ".listed li:first-child", ".listed")
  expect not is_in_sight(tab, ".listed li:last-child", ".listed")
  if each(true, false) { choose(tab, tie) } else { tab.click("Rub out the last spell") }
  expect is_in_sight(tab, ".listed li:last-child", ".listed")
}
