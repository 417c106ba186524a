import test_tabs { css, role, wait }
import ./player { caption, choose, open_game, place_of, room_seen }

with test_tabs

test "a practice spell is acted out at once" {
  tab = open_game()
  expect place_of(tab, "shoe") == "translate(268.0 526.0)"
  choose(tab, :put_in(:shoe, :box))
  wait(2s)
  expect caption(tab) == "Put the shoe in the box."
  expect place_of(tab, "shoe") == "translate(432.0 482.0)"
  expect room_seen(tab).contains("The shoe is untied and in the box.")

  choose(tab, :turn(:box, false))
  wait(2s)
  expect place_of(tab, "shoe") is none and not room_seen(tab).contains("shoe")
  expect tab.count(css("[data-thing=box] .lid")) == 1
}

test "a spell that interrupts another loses neither" {
  tab = open_game()
  choose(tab, :turn(:shoe, true))
  choose(tab, :put_in(:shoe, :box))
  wait(2s)
  expect room_seen(tab).contains("The shoe is tied and in the box.")
}

test "an impossible spell changes nothing, and says why" {
  tab = open_game()
  before = room_seen(tab)
  choose(tab, :put_in(:cup, :box))
  wait(2s)
  expect caption(tab) == "Put the cup in the box. Blocked! The cup is full, and would spill."
  expect room_seen(tab) == before and place_of(tab, "cup") == "translate(548.0 322.0)"
}

test "clicking a thing in the room opens its page of the spellbook" {
  tab = open_game()
  tab.click(css("[data-thing=basket]"))
  expect tab.texts(css(".spells button")) == [
    "Open the basket",
    "Shut the basket",
    "Put the basket in the trunk",
    "Take the basket out of the trunk",
  ]
}
