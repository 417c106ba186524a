// The diagram with large text. A tab can't change its font size, but the page is laid out in rems,
// so a window 260 wide stands for one 390 wide at 150%.
import test_tabs { BrowserTab, css, wait }
import ../player { caption, cast, choose, is_inside, open_game, unwind }
import ../rules/samples { open_box, shut_box, tie }
import ../rules/things { Spell }
import ../rules/words { describe }

with test_tabs

fn diagram_of(address: Str, plan: [Spell]) -> BrowserTab {
  tab = open_game(address)
  tab.click("Watch the afternoon")
  wait(50s)
  for spell in plan { choose(tab, spell) }
  cast(tab)
  tab
}

fn expect_on_paper(tab: BrowserTab) {
  paper = tab.bounding_box(css(".scroll"))
  expect tab.bounding_boxes(css(".note, .replay, .key li")).all(box => is_inside(box, paper))
  expect not tab.overflows_horizontally(css("html, .note"))
}

test "with large text, a diagram of nine threads can be read and replayed" {
  set_time_limit(120s)
  plan: List<Spell> = [
    :turn(:umbrella, false), open_box, :turn(:trunk, false), unwind, :turn(:basket, true),
    :take_out(:cat, :basket), tie, :put_in(:umbrella, :basket), :turn(:basket, false),
    :take_out(:cup, :box), shut_box,
  ]
  tab = diagram_of("/?day=sunday&seed=5", plan)
  tab.resize(260, 533)
  expect tab.count(css("[data-spool]")) == 9 and tab.count(css(".steps .note")) == 12
  expect_on_paper(tab)
  expect tab.count(css(".replay")) == 11
  for at, spell in plan {
    tab.tap("Replay step {at + 1}")
    wait(500ms)
    expect caption(tab).starts_with("{describe(spell)}.")
  }
}
