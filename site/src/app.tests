import test_tabs { becomes_true, css, open_tab, role, wait }
import ./player {
  caption, cast, choose, open_game, place_of, plan_for_candle, room_seen, stars_won, verdict, watch,
  watch_and_write,
}
import ./rules/samples { candle_in, every_spell, snuff, wake }
import ./rules/things { Spell }
import ./rules/week { Day }
import ./rules/words { describe }

with test_tabs

test "a practice spell is acted out at once" {
  tab = open_game()
  expect place_of(tab, "shoe") == "translate(268.0 526.0)"
  choose(tab, :put_in(:shoe, :box))
  wait(2s)
  expect caption(tab) == "Put the shoe in the box."
  expect place_of(tab, "shoe") == "translate(432.0 482.0)"
  expect room_seen(tab).contains("The shoe is untied and in the box.")

  choose(tab, :turn(:box, false))
  wait(2s)
  expect place_of(tab, "shoe") is none and not room_seen(tab).contains("shoe")
  expect tab.count(css("[data-thing=box] .lid")) == 1
}

test "a spell that interrupts another loses neither" {
  tab = open_game()
  choose(tab, :turn(:shoe, true))
  choose(tab, :put_in(:shoe, :box))
  wait(2s)
  expect room_seen(tab).contains("The shoe is tied and in the box.")
}

test "an impossible spell changes nothing, and says why" {
  tab = open_game()
  before = room_seen(tab)
  choose(tab, :put_in(:cup, :box))
  wait(2s)
  expect caption(tab) == "Put the cup in the box. Blocked! The cup is full, and would spill."
  expect room_seen(tab) == before and place_of(tab, "cup") == "translate(548.0 322.0)"
  expect tab.attribute(css(".blockage"), "data-culprit") == "cup"
  expect tab.count(css(".bubble")) == 0
}

test "the ring goes round what can be seen, and a bubble shows what that hides" {
  tab = open_game()
  choose(tab, :put_in(:shoe, :box))
  choose(tab, :turn(:box, false))
  choose(tab, :turn(:trunk, true))
  choose(tab, :put_in(:box, :trunk))
  choose(tab, :turn(:trunk, false))
  choose(tab, :turn(:shoe, true))
  wait(2s)
  expect caption(tab) == "Tie the shoe. Blocked! The shoe is inside the box."
  expect tab.attribute(css(".blockage"), "data-culprit") == "trunk"
  expect tab.attribute(css(".bubble"), "data-hidden") == "shoe"
  expect tab.count(css(".bubble .bow")) == 0

  choose(tab, :turn(:trunk, true))
  wait(2s)
  expect tab.count(css(".blockage")) == 0
}

test "the ring goes round a shut lid, or round whatever has taken the space" {
  tab = open_game()
  choose(tab, :put_in(:shoe, :basket))
  wait(2s)
  expect tab.attribute(css(".blockage"), "data-culprit") == "basket"

  choose(tab, :put_in(:shoe, :box))
  choose(tab, :put_in(:wool, :box))
  wait(2s)
  expect tab.attribute(css(".blockage"), "data-culprit") == "shoe"
}

test "the ring goes round an open box that holds the thing, or that should" {
  tab = open_game()
  choose(tab, :put_in(:shoe, :box))
  for spell in [Spell.turn(:shoe, true), Spell.take_out(:wool, :box)] {
    choose(tab, spell)
    wait(2s)
    expect tab.attribute(css(".blockage"), "data-culprit") == "box"
  }
}

test "each button of the spellbook pictures what its spell does" {
  tab = open_game()
  buttons = List.filled_by(4, at => ".spells button:nth-child({at + 1})")
  expect buttons.map(button => tab.texts(css(button)).join(""))
    == ["Tie the shoe", "Untie the shoe", "Put the shoe in the box", "Take the shoe out of the box"]
  expect buttons.map(button => tab.count(css("{button} .bow"))) == [1, 0, 0, 0]
  expect buttons.map(button => tab.count(css("{button} .arrow"))) == [0, 0, 1, 1]
  expect buttons.map(button => tab.count(css("{button} .arrow.out"))) == [0, 0, 0, 1]
}

test "with reduced motion, a thing is never drawn in midair" {
  tab = open_game()
  tab.set_reduced_motion(true)
  choose(tab, :put_in(:shoe, :box))
  var places = Set<Text?>()
  for _ in 0..10 {
    _ = places.add(place_of(tab, "shoe"))
    wait(200ms)
  }

  expect places.size == 2
}

test "clicking a thing in the room opens its page of the spellbook" {
  tab = open_game()
  tab.click(css("[data-thing=basket]"))
  expect tab.texts(css(".spells button")) == [
    "Open the basket",
    "Shut the basket",
    "Put the basket in the trunk",
    "Take the basket out of the trunk",
  ]
}

test "sound starts on, plays without a fault, and stays off once it's turned off" {
  set_time_limit(120s)
  tab = open_tab("/")
  expect tab.attribute("Sound", "aria-pressed") == "true"
  choose(tab, :turn(:shoe, true))
  choose(tab, :turn(:shoe, true))
  wait(1s)
  expect caption(tab) == "Tie the shoe. Blocked! The shoe is already tied."
  expect tab.browser_messages().is_empty()

  tab.click("Sound")
  tab.reload()
  expect tab.attribute("Sound", "aria-pressed") == "false"
}

test "on a phone, nothing is too wide, and the room is in view when a plan is cast" {
  set_time_limit(120s)
  tab = open_game()
  tab.resize(360, 640)
  expect not tab.overflows_horizontally(css("html"))
  tab.click("Sunday, 12 spells, 0 of 3 stars")
  expect tab.bounding_box(css(".scene")).y >= 0.0
  watch_and_write(tab, [wake, wake, wake, wake])
  tab.scroll_by(css("html"), 0, 2000)
  expect tab.bounding_box(css(".scene")).y < 0.0 and not tab.overflows_horizontally(css("html"))
  tab.click("Cast the plan")
  expect tab.bounding_box(css(".scene")).y >= 0.0
  tab.click("Skip to the end")
  expect not tab.overflows_horizontally(css("html"))
}

test "the example in README.md goes as it says" {
  tab = open_game("/?day=wednesday&seed=0")
  _ = watch(tab)
  for (thing, spell) in [
    ("wool", "Unwind the wool"),
    ("box", "Open the box"),
    ("candle", "Snuff the candle"),
    ("candle", "Put the candle in the box"),
    ("box", "Shut the box"),
  ] {
    tab.click(role(:tab, thing))
    tab.click(spell)
  }

  tab.click("Cast the plan")
  expect becomes_true(1m, () => verdict(tab) == "It never happened.")
  expect stars_won(tab) == "3 of 3 stars" and tab.is_visible("First try, and not a spell wasted.")
}

// The player reads each caption, and knows nothing else about the afternoon.
test "a player with a perfect memory wins the whole week" {
  set_time_limit(120s)
  tab = open_game()
  tab.set_frame_rate(4)
  tab.click("Play Monday")
  var lengths = List<Int>()
  for day in Day.all {
    noon = room_seen(tab)
    expect tab.count(css(".ink li")) == day.spell_count and tab.count(css(".ink b")) == 0
    seen = watch(tab)
    lengths.push(seen.size)
    for line in reverse seen {
      spell =
        every_spell.first_where(it => "{describe(it)}." == line) else panic("no spell is {line}")
      choose(tab, spell.opposite())
    }

    cast(tab)
    expect verdict(tab) == "It never happened." and room_seen(tab) == noon
    tab.click(if day.next() is some(next) { "On to {next.title}" } else { "The week" })
  }

  expect lengths == [3, 4, 5, 6, 8, 10, 12]
  expect tab.is_visible("21 of 21 stars")
}

test "no amount of fumbling breaks the first screen, a plan or a verdict" {
  set_time_limit(120s)
  open_game().run_random_steps(40)
  plan_for_candle([snuff, candle_in]).run_random_steps(40)
  tab = plan_for_candle([snuff, candle_in])
  cast(tab)
  tab.run_random_steps(40)
}
