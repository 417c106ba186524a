import test_tabs { css, wait }
import ../player { candle_afternoon, caption, choose, hour_hand, open_game, room_seen, watch }

with test_tabs

test "each spell is shown in turn, while the clock goes from noon to six" {
  tab = open_game(candle_afternoon)
  expect hour_hand(tab) == "rotate(0.0)"
  expect room_seen(tab).contains("The wool is unwound.") and not room_seen(tab).contains("candle")
  expect watch(tab) == [
    "Wind the wool.",
    "Open the box.",
    "Take the candle out of the box.",
    "Shut the box.",
    "Light the candle.",
  ]
  expect hour_hand(tab) == "rotate(180.0)"
  expect room_seen(tab).contains("The wool is wound.")
    and room_seen(tab).contains("The candle is lit.")
}

test "only the spell that's being cast can be read" {
  tab = open_game(candle_afternoon)
  expect tab.texts(css(".ink b")).is_empty()
  tab.click("Watch the afternoon")
  wait(7s)
  expect tab.texts(css(".ink li")).map(line => line.size > 1) == [false, false, true, false, false]
  expect tab.texts(css(".ink b")) == ["Take the candle out of the box"]
  expect tab.is_visible("Spell 3 of 5")
}

test "the afternoon is watched once, even by someone who reloads" {
  tab = open_game(candle_afternoon)
  _ = watch(tab)
  expect not tab.is_visible("Watch the afternoon")
  tab.reload()
  expect tab.is_visible("Play Monday")
}

test "a pause holds the afternoon where it is" {
  tab = open_game(candle_afternoon)
  tab.click("Watch the afternoon")
  wait(4s)
  tab.click("Pause")
  wait(30s)
  expect caption(tab) == "Open the box."
  tab.click("Go on")
  wait(3s)
  expect caption(tab) == "Take the candle out of the box."
}

test "no spell goes by while the tab is hidden" {
  tab = open_game(candle_afternoon)
  tab.click("Watch the afternoon")
  wait(3.5s)
  tab.hide()
  wait(1m)
  tab.show()
  wait(500ms)
  expect caption(tab) == "Open the box."
}

test "leaving an afternoon stops it, and the next one starts afresh" {
  tab = open_game(candle_afternoon)
  tab.click("Watch the afternoon")
  wait(4s)
  tab.click("Pause")
  tab.click("The week")
  tab.click("Give it up")
  tab.click("Tuesday, 4 spells, 0 of 3 stars")
  wait(20s)
  expect caption(tab) == "Noon on Tuesday. This is how the room has to end up."
  expect watch(tab).size == 4
}

test "the spellbook doesn't stay open at a thing that the day hasn't got" {
  tab = open_game()
  tab.click(css("[data-thing=cat]"))
  tab.click("Play Monday")
  _ = watch(tab)
  expect tab.texts(css(".spells button")).first() == "Tie the shoe"
}

test "a link that names no afternoon opens the first screen" {
  for address in [
    "/?day=funday&seed=1", "/?day=monday", "/?day=monday&seed=-4", "/?day=monday&seed=99999999999",
  ] {
    expect open_game(address).is_visible("Play Monday")
  }
}

test "a practice spell that's under way stops when a day begins" {
  tab = open_game()
  at_rest = tab.attribute(css(".wand-arm"), "transform")
  choose(tab, :turn(:shoe, true))
  wait(600ms)
  expect tab.attribute(css(".wand-arm"), "transform") != at_rest
  tab.click("Play Monday")
  for _ in 0..5 {
    wait(200ms)
    expect tab.attribute(css(".wand-arm"), "transform") == at_rest
  }
}

test "a link with a large seed shows the afternoon that it always has" {
  expect watch(open_game("/?day=sunday&seed=4000000123")) == [
    "Open the box.",
    "Open the umbrella.",
    "Put the cup in the box.",
    "Shut the box.",
    "Take the cat out of the basket.",
    "Snuff the candle.",
    "Shut the basket.",
    "Open the trunk.",
    "Wake the cat.",
    "Take the wool out of the trunk.",
    "Wind the wool.",
    "Shut the trunk.",
  ]
}
