import test_tabs { css, role, wait }
import ../player {
  caption, choose, first_room, hour_hand, listed, make, open_game, place_of, room_seen,
}
import ../rules/samples {
  Recipe, all_the_mischief, boxed_shoe, hidden_cat, light, packed_wool, shoe_in, tie, untie,
}
import ../rules/things { Spell }

with test_tabs

test "making starts from the room as it first is, whatever has been practiced or made" {
  tab = open_game()
  for _ in 0..2 {
    choose(tab, tie)
    tab.click("Make an afternoon")
    wait(2s)
    expect room_seen(tab) == first_room and tab.count(role(:tab)) == 9
    choose(tab, light)
    tab.click("The week")
    wait(2s)
    expect room_seen(tab) == first_room
  }
}

test "no possible spell is refused or listed while noon is arranged" {
  tab = open_game()
  tab.click("Make an afternoon")
  for spell in hidden_cat.arranging {
    choose(tab, spell)
    expect caption(tab) == "{describe(spell)}." and listed(tab).is_empty()
  }

  tab.click("Start the clock")
  expect room_seen(tab).contains("The box is shut.") and not room_seen(tab).contains("cat")
  expect listed(tab).is_empty() and hour_hand(tab) == "rotate(0.0)"
}

test "spells that are chosen quickly are all listed in order, and the last is acted out" {
  tab = make(Recipe { spells: [tie, light, shoe_in] })
  expect listed(tab) == ["Tie the shoe", "Light the candle", "Put the shoe in the box"]
  expect tab.texts(css(".listed .number-tag")) == ["1", "2", "3"]
  expect place_of(tab, "shoe") == "translate(268.0 526.0)"
  wait(2s)
  expect place_of(tab, "shoe") == "translate(432.0 482.0)" and hour_hand(tab) == "rotate(30.0)"
  expect room_seen(tab)
    == first_room.replace("untied", "tied and in the box").replace("unlit", "lit")
}

test "a refused spell says why, and changes neither the room nor the list" {
  tab = make(Recipe { spells: [tie, light] })
  for (spell, words, rings) in [
    (untie, "That would take back spell 1.", 0),
    (
      Spell.put_in(:cup, :box),
      "Put the cup in the box. Blocked! The cup is full, and would spill.",
      1,
    ),
    (light.opposite(), "That would take back spell 2.", 0),
  ] {
    choose(tab, spell)
    wait(2s)
    expect caption(tab) == words and tab.count(css(".blockage")) == rings
    expect listed(tab) == ["Tie the shoe", "Light the candle"] and hour_hand(tab) == "rotate(20.0)"
    expect room_seen(tab) == first_room.replace("untied", "tied").replace("unlit", "lit")
  }

  tab.click("Rub out the last spell")
  expect caption(tab) == "Your afternoon ends with spell 1: Tie the shoe."
}

test "rubbing out puts the room back by one spell, even one that's under way" {
  tab = make(packed_wool)
  expect listed(tab) == ["Open the basket", "Put the wool in the basket", "Shut the basket"]
  wait(each(0s, 800ms, 3s))
  tab.click("Rub out the last spell")
  wait(2s)
  expect listed(tab) == ["Open the basket", "Put the wool in the basket"]
  expect room_seen(tab) == first_room
    .replace("unwound", "unwound and in the basket")
    .replace("basket is shut", "basket is open")
  choose(tab, :take_out(:wool, :basket))
  expect caption(tab) == "That would take back spell 2."
}

test "noon can be changed once the list is empty, starting from that noon" {
  tab = make(Recipe { arranging: [light], spells: [tie] })
  expect not tab.is_visible("Change noon")
  tab.click("Rub out the last spell")
  expect tab.is_disabled("Rub out the last spell")
  tab.click("Change noon")
  expect room_seen(tab) == first_room.replace("unlit", "lit")
  choose(tab, light.opposite())
  tab.click("Start the clock")
  expect room_seen(tab) == first_room and listed(tab).is_empty()
}

test "the page says that there's no mischief left, and only while that's so" {
  set_time_limit(120s)
  words = "There's no mischief left to do."
  tab = make(Recipe { ..all_the_mischief, spells: [] })
  for spell in all_the_mischief.spells {
    expect not tab.is_visible(words)
    choose(tab, spell)
  }

  expect tab.is_visible(words) and listed(tab) == all_the_mischief.spells.map(describe)
  tab.click("Rub out the last spell")
  expect not tab.is_visible(words)
}

test "on a phone, making fits, its buttons suit a thumb, and a refusal comes into view" {
  set_time_limit(120s)
  tab = make(boxed_shoe)
  tab.resize(320, 640)
  expect not tab.overflows_horizontally(css("html"))
  expect tab.bounding_boxes(css(".tools button")).count(box => box.height >= 44.0) == 3
  tab.scroll_by(css("html"), 0, 2000)
  expect tab.bounding_box(css(".caption")).y < 0.0
  choose(tab, light.opposite())
  expect tab.bounding_box(css(".caption")).y.round() >= 0.0
  tab.click("Hand it over")
  expect tab.bounding_box(css(".scene")).y >= 0.0
}

test "at 390 by 800, making begins with the room and Start the clock in full view" {
  set_time_limit(120s)
  tab = open_game()
  tab.resize(390, 800)
  tab.click("Make an afternoon")
  for target in [css(".theater"), "Start the clock"] {
    box = tab.bounding_box(target)
    expect box.y >= 0.0 and box.y + box.height <= 800.0
  }
}

test "no amount of fumbling breaks making" {
  set_time_limit(120s)
  make(each(Recipe { spells: [] }, boxed_shoe)).run_random_steps(40)
}
