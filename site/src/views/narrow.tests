// The diagram with large text. A tab can't change its font size, but the page is laid out in rems,
// so a window 260 wide stands for one 390 wide at 150%.
import test_tabs { BoundingBox, BrowserTab, css, wait }
import ../player { caption, cast, is_inside, plan_for }
import ../rules/code { encode }
import ../rules/room { practice_room }
import ../rules/samples { Recipe, draft_of, mischief_code, open_box, shut_box, tie, unwind }
import ../rules/things { Spell, Thing }
import ../rules/words { describe }

with test_tabs

fn expect_on_paper(tab: BrowserTab) {
  // On a wide screen the rows scroll inside the paper, so only its sides count.
  paper = BoundingBox { ..tab.bounding_box(css(".scroll")), y: -10_000.0, height: 20_000.0 }
  expect tab.bounding_boxes(css(".note, .replay, .key li")).all(box => is_inside(box, paper))
  expect not tab.overflows_horizontally(css("html, .note"))
}

test "with large text, a diagram of nine threads can be read and replayed" {
  set_time_limit(120s)
  plan: List<Spell> = [
    :turn(:umbrella, false), open_box, :turn(:trunk, false), unwind, :turn(:basket, true),
    :take_out(:cat, :basket), tie, :put_in(:umbrella, :basket), :turn(:basket, false),
    :take_out(:cup, :box), shut_box,
  ]
  tab = plan_for("/?day=sunday&seed=5", plan)
  cast(tab)
  tab.resize(260, 533)
  expect tab.count(css("[data-spool]")) == 9 and tab.count(css(".steps .note")) == 12
  expect_on_paper(tab)
  expect tab.count(css(".replay")) == 11
  for at, spell in plan {
    tab.tap("Replay step {at + 1}")
    wait(500ms)
    expect caption(tab).starts_with("{describe(spell)}.")
  }
}

// The narrowest stands for text at 175%.
fn expect_legible_at_any_width(tab: BrowserTab) {
  for width in [223, 260, 290, 320, 351, 352, 390, 700, 960] {
    tab.resize(width, 800)
    expect_on_paper(tab)

    // There's room for the longest word, and the words keep clear of the threads and the buttons.
    notes = tab.bounding_boxes(css(".note"))
    others = tab.bounding_boxes(css(".strip, .replay"))
    expect notes.all(note => note.width >= 66.0 and not others.any(other => other.overlaps(note)))

    // A thick thread is 5 wide, and has as much paper on either side.
    threads = tab.bounding_boxes(css(".steps li:first-child .above"))
    for at in 1..threads.size { expect threads[at].x - threads[at - 1].x >= 10.0 }
  }
}

const long_spells: List<Spell> = [:put_in(:umbrella, :basket), :turn(:umbrella, true)]

test "however many threads there are, and however narrow the window, the diagram is legible" {
  set_time_limit(120s)
  things = Thing.all[..each(3..=9)]
  spells = things.map(thing => Spell.turn(thing, not practice_room().is_on(thing)))
  code = encode(draft_of(Recipe { spells }).afternoon)
  tab = plan_for("/?made={code}", long_spells + [spells[0].opposite()])
  cast(tab)
  expect_legible_at_any_width(tab)
}

test "so is the diagram of the longest afternoon" {
  set_time_limit(120s)
  plan = long_spells + [:put_in(:umbrella, :box), :take_out(:basket, :trunk)]
  tab = plan_for("/?made={mischief_code}", plan)
  cast(tab)
  expect_legible_at_any_width(tab)
}
