import test_tabs { css, role, wait }
import ../player {
  caption, cast, choose, copy_link, first_room, hour_hand, listed, make, numbers, open_game,
  place_of, plan_for, room_seen, stars_won, watch,
}
import ../rules/samples {
  Recipe, all_the_mischief, boxed_shoe, hidden_cat, light, nested_box, open_box, packed_wool,
  shoe_in, shoe_out, shut_box, snuff, tie, untie, unwind, wake, wind,
}
import ../rules/things { Spell }
import ../rules/words { describe }

with test_tabs

test "making starts from the room as it first is, whatever has been practiced or made" {
  tab = open_game()
  for _ in 0..2 {
    choose(tab, tie)
    tab.click("Make an afternoon")
    wait(2s)
    expect room_seen(tab) == first_room and tab.count(role(:tab)) == 9
    choose(tab, light)
    tab.click("The week")
    wait(2s)
    expect room_seen(tab) == first_room
  }
}

test "no possible spell is refused or listed while noon is arranged" {
  tab = open_game()
  tab.click("Make an afternoon")
  for spell in hidden_cat.arranging {
    choose(tab, spell)
    expect caption(tab) == "{describe(spell)}." and listed(tab).is_empty()
  }

  tab.click("Start the clock")
  expect room_seen(tab).contains("The box is shut.") and not room_seen(tab).contains("cat")
  expect listed(tab).is_empty() and hour_hand(tab) == "rotate(0.0)"
}

test "spells that are chosen quickly are all listed in order, and the last is acted out" {
  tab = make(Recipe { spells: [tie, light, shoe_in] })
  expect listed(tab) == ["Tie the shoe", "Light the candle", "Put the shoe in the box"]
  expect numbers(tab) == "1 2 3"
  expect place_of(tab, "shoe") == "translate(268.0 526.0)"
  wait(2s)
  expect place_of(tab, "shoe") == "translate(432.0 482.0)" and hour_hand(tab) == "rotate(30.0)"
  expect room_seen(tab)
    == first_room.replace("untied", "tied and in the box").replace("unlit", "lit")
}

test "a refused spell says why, and changes neither the room nor the list" {
  tab = make(Recipe { spells: [tie, light] })
  for (spell, words, rings) in [
    (untie, "That would take back spell 1.", 0),
    (
      Spell.put_in(:cup, :box),
      "Put the cup in the box. Blocked! The cup is full, and would spill.",
      1,
    ),
    (light.opposite(), "That would take back spell 2.", 0),
  ] {
    choose(tab, spell)
    wait(2s)
    expect caption(tab) == words and tab.count(css(".blockage")) == rings
    expect listed(tab) == ["Tie the shoe", "Light the candle"] and hour_hand(tab) == "rotate(20.0)"
    expect room_seen(tab) == first_room.replace("untied", "tied").replace("unlit", "lit")
  }

  tab.click("Rub out the last spell")
  expect caption(tab) == "Your afternoon ends with spell 1: Tie the shoe."
}

test "rubbing out puts the room back by one spell, even one that's under way" {
  tab = make(packed_wool)
  expect listed(tab) == ["Open the basket", "Put the wool in the basket", "Shut the basket"]
  wait(each(0s, 800ms, 3s))
  tab.click("Rub out the last spell")
  wait(2s)
  expect listed(tab) == ["Open the basket", "Put the wool in the basket"]
  expect room_seen(tab) == first_room
    .replace("unwound", "unwound and in the basket")
    .replace("basket is shut", "basket is open")
  choose(tab, :take_out(:wool, :basket))
  expect caption(tab) == "That would take back spell 2."
}

test "striking out a spell renumbers the rest, and the room, the clock and the link follow" {
  set_time_limit(120s)
  tab = make(Recipe { spells: [light, tie, shoe_in, shut_box, wind] })
  tab.click("Strike out spell 1")
  rest: List<Text> = ["Tie the shoe", "Put the shoe in the box", "Shut the box", "Wind the wool"]
  expect listed(tab) == rest and numbers(tab) == "1 2 3 4"
  expect room_seen(tab).contains("The candle is unlit.") and hour_hand(tab) == "rotate(40.0)"
  expect caption(tab) == "Your afternoon ends with spell 4: Wind the wool."

  link = copy_link(tab)
  expect room_seen(open_game(link)) == first_room
  expect watch(open_game(link)) == rest.map(words => "{words}.")
  friend = plan_for(link, [unwind, open_box, shoe_out, untie])
  cast(friend)
  expect stars_won(friend) == "3 of 3 stars"
}

test "refusals and passing on go by what's left of the list" {
  tab = make(Recipe { spells: [tie, light, wake] })
  tab.click("Strike out spell 2")
  expect tab.is_disabled("Copy the link") and tab.is_disabled("Hand it over")
  choose(tab, snuff)
  expect caption(tab) == "Snuff the candle. Blocked! The candle is already unlit."
  choose(tab, wake.opposite())
  expect caption(tab) == "That would take back spell 2."
  choose(tab, light)
  expect listed(tab) == ["Tie the shoe", "Wake the cat", "Light the candle"]
  expect numbers(tab) == "1 2 3"
  expect not tab.is_disabled("Copy the link") and not tab.is_disabled("Hand it over")
}

test "striking out a spell leaves mischief to do again" {
  set_time_limit(120s)
  words = "There's no mischief left to do."
  tab = make(nested_box)
  expect tab.is_visible(words)
  tab.click("Strike out spell 4")
  expect not tab.is_visible(words)
  choose(tab, light)
  expect listed(tab).find("Light the candle") == 12 and numbers(tab).ends_with("12 13")
  expect tab.is_visible(words)
}

test "striking out the only spell cuts it short, and leaves nothing to lose" {
  tab = make(Recipe { spells: [wake] })
  wait(each(0s, 800ms))
  expect caption(tab) == "Wake the cat."
  tab.click("Strike out spell 1")
  for _ in 0..5 {
    expect room_seen(tab) == first_room and hour_hand(tab) == "rotate(0.0)"
    wait(400ms)
  }

  expect tab.is_visible("Change noon")
  if each(true, false) { tab.click("The week") } else { tab.reload() }
  expect tab.is_visible("Play Monday") and not tab.browser_messages().has("Leave site?")
}

test "a spell that a later one needs isn't struck out until that one has gone" {
  tab = make(packed_wool)
  wait(2s)
  dusk = room_seen(tab)
  for (number, words) in [
    (1, "That would block spell 2: “The basket is shut.”"),
    (2, "That would make spell 3 take back spell 1."),
  ] {
    tab.click("Strike out spell {number}")
    expect caption(tab) == words and listed(tab) == packed_wool.spells.map(describe)
    expect room_seen(tab) == dusk and hour_hand(tab) == "rotate(30.0)"
  }

  tab.click("Strike out spell 3")
  expect caption(tab) == "Your afternoon ends with spell 2: Put the wool in the basket."
  tab.click("Strike out spell 2")
  tab.click("Strike out spell 1")
  expect listed(tab).is_empty() and room_seen(tab) == first_room
}

test "on a phone, a change that's refused brings its reason into view" {
  set_time_limit(120s)
  tab = make(packed_wool)
  tab.resize(320, 640)
  tab.scroll_by(css("html"), 0, 2000)
  expect tab.bounding_box(css(".caption")).y < 0.0
  tab.tap("Strike out spell 1")
  expect tab.bounding_box(css(".caption")).y.round() >= 0.0
}

test "each refusal or change replaces the caption of the one before" {
  tab = make(packed_wool)
  tab.click("Strike out spell 1")
  expect caption(tab) == "That would block spell 2: “The basket is shut.”"
  choose(tab, :turn(:basket, true))
  expect caption(tab) == "That would take back spell 3."
  tab.click("Strike out spell 2")
  expect caption(tab) == "That would make spell 3 take back spell 1."
  choose(tab, tie)
  expect caption(tab) == "Tie the shoe."
  tab.click("Rub out the last spell")
  expect caption(tab) == "Your afternoon ends with spell 3: Shut the basket."
  expect listed(tab) == packed_wool.spells.map(describe)
}

test "noon can be changed once the list is empty, starting from that noon" {
  tab = make(Recipe { arranging: [light], spells: [tie] })
  expect not tab.is_visible("Change noon")
  tab.click("Rub out the last spell")
  expect tab.is_disabled("Rub out the last spell")
  tab.click("Change noon")
  expect room_seen(tab) == first_room.replace("unlit", "lit")
  choose(tab, light.opposite())
  tab.click("Start the clock")
  expect room_seen(tab) == first_room and listed(tab).is_empty()
}

test "the page says that there's no mischief left, and only while that's so" {
  set_time_limit(120s)
  words = "There's no mischief left to do."
  tab = make(Recipe { ..all_the_mischief, spells: [] })
  for spell in all_the_mischief.spells {
    expect not tab.is_visible(words)
    choose(tab, spell)
  }

  expect tab.is_visible(words) and listed(tab) == all_the_mischief.spells.map(describe)
  tab.click("Rub out the last spell")
  expect not tab.is_visible(words)
}

test "on a phone, making fits, its buttons suit a thumb, and a refusal comes into view" {
  set_time_limit(120s)
  tab = make(boxed_shoe)
  tab.resize(320, 640)
  expect not tab.overflows_horizontally(css("html"))
  expect tab.bounding_boxes(css(".tools button")).count(box => box.height >= 44.0) == 3
  tab.scroll_by(css("html"), 0, 2000)
  expect tab.bounding_box(css(".caption")).y < 0.0
  choose(tab, light.opposite())
  expect tab.bounding_box(css(".caption")).y.round() >= 0.0
  tab.click("Hand it over")
  expect tab.bounding_box(css(".scene")).y >= 0.0
}

test "at 390 by 800, making begins with the room and Start the clock in full view" {
  set_time_limit(120s)
  tab = open_game()
  tab.resize(390, 800)
  tab.click("Make an afternoon")
  for target in [css(".theater"), "Start the clock"] {
    box = tab.bounding_box(target)
    expect box.y >= 0.0 and box.y + box.height <= 800.0
  }
}

test "no amount of fumbling breaks making" {
  set_time_limit(120s)
  make(each(Recipe { spells: [] }, boxed_shoe)).run_random_steps(40)
}
