// Which row of a long list is in sight.
import test_tabs { BrowserTab, css, wait }
import ../player {
  cast, choose, is_in_sight, listed, make, open_game, plan_for_candle, sunday_afternoon, sunday_win,
}
import ../rules/samples { Recipe, all_the_mischief, snuff, tie, unwind, wind }

with test_tabs

// Looks twice or more at each of the spells that are acted out, for as long as there's a row for
// it.
fn expect_to_follow(tab: BrowserTab, row: Str, list: Str, spells: Int) {
  var seen = Set<List<Text>>()
  while tab.count(css(row)) > 0 {
    _ = seen.add(tab.texts(css(row)))
    expect is_in_sight(tab, row, list) and tab.bounding_box(css(".theater")).y >= 0.0
    wait(700ms)
  }

  expect seen.size == spells
}

test "the spell that's being acted out stays in sight in every list, and so does the room" {
  set_time_limit(120s)
  (width, height) = each((1024, 500), (360, 640))
  tab = open_game(sunday_afternoon)
  tab.resize(width, height)
  tab.click("Watch the afternoon")
  expect_to_follow(tab, ".ink li:has(b)", ".scroll", 12)

  for spell in sunday_win() + [:turn(:cup, true)] { choose(tab, spell) }
  tab.click("Cast the plan")
  expect_to_follow(tab, ".line[aria-current]", ".lines", 13)

  tab.click("Show me how")
  expect_to_follow(tab, ".steps [aria-current]", ".diagram", 12)
}

test "a long plan follows its end as it's written, but not as it's tidied or reopened" {
  set_time_limit(120s)
  tab = plan_for_candle(List.filled(21, snuff))
  expect is_in_sight(tab, ".lines li:last-child", ".lines")
  expect not is_in_sight(tab, ".lines li:first-child", ".lines")
  tab.scroll_by(css(".lines"), 0, -2000)
  tab.click("Strike out step 1")
  expect listed(tab).size == 20 and is_in_sight(tab, ".lines li:first-child", ".lines")

  cast(tab)
  tab.click("Mend the plan")
  expect is_in_sight(tab, ".lines li:first-child", ".lines")
}

test "the end of a maker's long list is in sight" {
  set_time_limit(120s)
  tab = make(all_the_mischief)
  expect is_in_sight(tab, ".lines li:last-child", ".lines")
  expect not is_in_sight(tab, ".lines li:first-child", ".lines")
}

test "a maker's long list stays where it is as it's tidied, but follows its end" {
  set_time_limit(120s)
  unpacking = all_the_mischief.spells[..14]
  tab = make(Recipe { ..all_the_mischief, spells: [tie, unpacking[0], wind] + unpacking[1..] })
  tab.scroll_by(css(".lines"), 0, -2000)
  tab.click("Strike out spell 1")
  tab.drag(css(".words", text: "Wind the wool"), css(".words", text: "Open the trunk"))
  expect listed(tab)[0] == "Wind the wool"

  // Nor does a refused spell move it, whether it's blocked or takes one back.
  for spell in [wind, unwind] { choose(tab, spell) }
  expect is_in_sight(tab, ".lines li:first-child", ".lines")
  expect not is_in_sight(tab, ".lines li:last-child", ".lines")
  if each(true, false) { choose(tab, tie) } else { tab.click("Rub out the last spell") }
  expect is_in_sight(tab, ".lines li:last-child", ".lines")
}
