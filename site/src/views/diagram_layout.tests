// How the diagram fits on the paper. A tab can't change its font size, but the page is laid out in
// rems, so a window 260 wide stands for one 390 wide with text at 150%.
import test_tabs { BoundingBox, BrowserTab, css, wait }
import ../player { caption, cast, is_in_sight, is_inside, plan_for, sunday_afternoon, sunday_win }
import ../rules/code { encode }
import ../rules/room { practice_room }
import ../rules/samples {
  Recipe, draft_of, mischief_code, open_box, shut_box, snuff, tie, untie, unwind,
}
import ../rules/things { Spell, Thing }
import ../rules/words { describe }

with test_tabs

fn expect_on_paper(tab: BrowserTab) {
  // On a wide screen the rows scroll inside the paper, so only its sides count.
  paper = BoundingBox { ..tab.bounding_box(css(".scroll")), y: -10_000.0, height: 20_000.0 }
  expect tab.bounding_boxes(css(".note, .replay, .key li")).all(box => is_inside(box, paper))
  expect not tab.overflows_horizontally(css("html, .note"))
}

test "with large text, a diagram of nine threads can be read and replayed" {
  set_time_limit(120s)
  plan: List<Spell> = [
    :turn(:umbrella, false), open_box, :turn(:trunk, false), unwind, :turn(:basket, true),
    :take_out(:cat, :basket), tie, :put_in(:umbrella, :basket), :turn(:basket, false),
    :take_out(:cup, :box), shut_box,
  ]
  tab = plan_for(sunday_afternoon, plan)
  cast(tab)
  tab.resize(260, 533)
  expect tab.count(css("[data-spool]")) == 9 and tab.count(css(".steps .note")) == 12
  expect_on_paper(tab)
  expect tab.count(css(".replay")) == 11
  for at, spell in plan {
    tab.tap("Replay step {at + 1}")
    wait(500ms)
    expect caption(tab).starts_with("{describe(spell)}.")
  }
}

// The narrowest stands for text at 175%.
fn expect_legible_at_any_width(tab: BrowserTab) {
  for width in [223, 260, 290, 320, 351, 352, 390, 700, 960] {
    tab.resize(width, 800)
    expect_on_paper(tab)

    // There's room for the longest word, and the words keep clear of the threads and the buttons.
    notes = tab.bounding_boxes(css(".note"))
    others = tab.bounding_boxes(css(".strip, .replay"))
    expect notes.all(note => note.width >= 66.0 and not others.any(other => other.overlaps(note)))

    // A thick thread is 5 wide, and has as much paper on either side.
    threads = tab.bounding_boxes(css(".steps li:first-child .above"))
    for at in 1..threads.size { expect threads[at].x - threads[at - 1].x >= 10.0 }
  }
}

// Its afternoon has one spell for each of the first `count` things, and begins by tying the shoe.
fn link_with_threads(count: Int) -> Text {
  spells = Thing.all[..count].map(thing => Spell.turn(thing, not practice_room().is_on(thing)))
  "/?made={encode(draft_of(Recipe { spells }).afternoon)}"
}

const long_spells: List<Spell> = [:put_in(:umbrella, :basket), :turn(:umbrella, true)]

test "however many threads there are, and however narrow the window, the diagram is legible" {
  set_time_limit(120s)
  tab = plan_for(link_with_threads(each(3..=9)), long_spells + [untie])
  cast(tab)
  expect_legible_at_any_width(tab)
}

test "the diagram of the longest afternoon is legible at any width too" {
  set_time_limit(120s)
  plan = long_spells + [:put_in(:umbrella, :box), :take_out(:basket, :trunk)]
  tab = plan_for("/?made={mischief_code}", plan)
  cast(tab)
  expect_legible_at_any_width(tab)
}

test "each picture is over its thread and clear of the rest, on any screen" {
  set_time_limit(120s)
  count = each(3, 4, 5, 9)
  tab = plan_for(link_with_threads(count), [snuff])
  cast(tab)
  for width in [260, 320, 390, 1024, 1280] {
    tab.resize(width, 800)
    pictures = tab.bounding_boxes(css(".spools .picture"))
    threads = tab.bounding_boxes(css(".steps li:first-child .above"))
    expect pictures.size == count and pictures[0].x >= tab.bounding_box(css(".diagram")).x
    expect not tab.overflows_horizontally(css("html"))
      and not tab.overflows_horizontally(css(".diagram"))
    for at, picture in pictures {
      expect picture.width >= 24.0
      expect (picture.x + picture.width / 2.0 - threads[at].x).abs() < 2.0
      for earlier in pictures[..at] {
        expect max(picture.x - earlier.x, (picture.y - earlier.y).abs()) >= picture.width + 4.0
      }
    }
  }
}

test "the mess that lost a long plan can be seen without scrolling" {
  set_time_limit(120s)
  tab = plan_for(sunday_afternoon, sunday_win() + [:turn(:cup, true)])
  cast(tab)
  expect tab.texts(css(".extras li")) == ["Fill the cup Your step 13 made a new mess."]
  expect is_in_sight(tab, ".extras li", ".diagram")
}

// These are ways to lose with few faults or many, in the steps or after them.
fn losing_plans() -> List<List<Spell>> {
  good = sunday_win()
  [good[1..], good[..11], good[..1], good.reversed(), good + [:turn(:shoe, false)]]
}

test "however a plan loses, the diagram opens with its first fault in sight" {
  set_time_limit(120s)
  tab = plan_for(sunday_afternoon, losing_plans()[each(0..5)])
  tab.resize(1366, 625)
  cast(tab)
  fault = ".steps li:not(.undone), .extras .mistake"
  expect is_in_sight(tab, fault, ".diagram")
  expect not tab.bounding_boxes(css(fault))[0].overlaps(tab.bounding_box(css(".spools")))
}
