import test_tabs { css, open_tab, wait }
import ./player { caption, choose, open_game, place_of, room_seen }

with test_tabs

test "a practice spell is acted out at once" {
  tab = open_game()
  expect place_of(tab, "shoe") == "translate(268.0 526.0)"
  choose(tab, :put_in(:shoe, :box))
  wait(2s)
  expect caption(tab) == "Put the shoe in the box."
  expect place_of(tab, "shoe") == "translate(432.0 482.0)"
  expect room_seen(tab).contains("The shoe is untied and in the box.")

  choose(tab, :turn(:box, false))
  wait(2s)
  expect place_of(tab, "shoe") is none and not room_seen(tab).contains("shoe")
  expect tab.count(css("[data-thing=box] .lid")) == 1
}

test "a spell that interrupts another loses neither" {
  tab = open_game()
  choose(tab, :turn(:shoe, true))
  choose(tab, :put_in(:shoe, :box))
  wait(2s)
  expect room_seen(tab).contains("The shoe is tied and in the box.")
}

test "an impossible spell changes nothing, and says why" {
  tab = open_game()
  before = room_seen(tab)
  choose(tab, :put_in(:cup, :box))
  wait(2s)
  expect caption(tab) == "Put the cup in the box. Blocked! The cup is full, and would spill."
  expect room_seen(tab) == before and place_of(tab, "cup") == "translate(548.0 322.0)"
  expect tab.attribute(css(".blockage"), "data-culprit") == "cup"
  expect tab.count(css(".bubble")) == 0
}

test "the ring goes round what can be seen, and a bubble shows what that hides" {
  tab = open_game()
  choose(tab, :put_in(:shoe, :box))
  choose(tab, :turn(:box, false))
  choose(tab, :turn(:trunk, true))
  choose(tab, :put_in(:box, :trunk))
  choose(tab, :turn(:trunk, false))
  choose(tab, :turn(:shoe, true))
  wait(2s)
  expect caption(tab) == "Tie the shoe. Blocked! The shoe is inside the box."
  expect tab.attribute(css(".blockage"), "data-culprit") == "trunk"
  expect tab.attribute(css(".bubble"), "data-hidden") == "shoe"

  choose(tab, :turn(:trunk, true))
  wait(2s)
  expect tab.count(css(".blockage")) == 0
}

test "with reduced motion, a thing is never drawn in midair" {
  tab = open_game()
  tab.set_reduced_motion(true)
  choose(tab, :put_in(:shoe, :box))
  var places = Set<Text?>()
  for _ in 0..10 {
    _ = places.add(place_of(tab, "shoe"))
    wait(200ms)
  }

  expect places.size == 2
}

test "clicking a thing in the room opens its page of the spellbook" {
  tab = open_game()
  tab.click(css("[data-thing=basket]"))
  expect tab.texts(css(".spells button")) == [
    "Open the basket",
    "Shut the basket",
    "Put the basket in the trunk",
    "Take the basket out of the trunk",
  ]
}

test "sound starts on, plays without a fault, and stays off once it's turned off" {
  set_time_limit(120s)
  tab = open_tab("/")
  expect tab.attribute("Sound", "aria-pressed") == "true"
  choose(tab, :turn(:shoe, true))
  choose(tab, :turn(:shoe, true))
  wait(1s)
  expect caption(tab) == "Tie the shoe. Blocked! The shoe is already tied."
  expect tab.browser_messages().is_empty()

  tab.click("Sound")
  tab.reload()
  expect tab.attribute("Sound", "aria-pressed") == "false"
}

test "on a phone, nothing is too wide, and the room is in view when a plan is cast" {
  set_time_limit(120s)
  tab = open_game()
  tab.resize(360, 640)
  expect not tab.overflows_horizontally(css("html"))
  tab.click("Sunday, 12 spells, 0 of 3 stars")
  expect tab.bounding_box(css(".scene")).y >= 0.0
  tab.click("Watch the afternoon")
  wait(40s)
  for _ in 0..4 { choose(tab, :turn(:cat, true)) }
  tab.scroll_by(css("html"), 0, 2000)
  expect tab.bounding_box(css(".scene")).y < 0.0 and not tab.overflows_horizontally(css("html"))
  tab.click("Cast the plan")
  expect tab.bounding_box(css(".scene")).y >= 0.0
  tab.click("Skip to the end")
  expect not tab.overflows_horizontally(css("html"))
}
