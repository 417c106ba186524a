// Striking out and moving the spells of a maker's list.
import test_tabs { BrowserTab, css, wait }
import ../player {
  caption, cast, choose, copy_link, first_room, hold, hour_hand, listed, make, open_game, plan_for,
  room_seen, stars_won, watch,
}
import ../rules/samples {
  Recipe, all_the_mischief, boxed_shoe, hidden_cat, light, nested_box, open_box, packed_wool,
  shoe_in, shoe_out, shut_box, snuff, tie, untie, unwind, wake, wind,
}
import ../rules/things { Spell }
import ../rules/words { describe }

with test_tabs

fn numbers(tab: BrowserTab) -> Text { tab.texts(css(".listed .number-tag")).join(" ") }

test "striking out a spell renumbers the rest, and the room, the clock and the link follow" {
  set_time_limit(120s)
  tab = make(Recipe { spells: [light, tie, shoe_in, shut_box, wind] })
  tab.click("Strike out spell 1")
  rest: List<Text> = ["Tie the shoe", "Put the shoe in the box", "Shut the box", "Wind the wool"]
  expect listed(tab) == rest and numbers(tab) == "1 2 3 4"
  expect room_seen(tab).contains("The candle is unlit.") and hour_hand(tab) == "rotate(40.0)"
  expect caption(tab) == "Your afternoon ends with spell 4: Wind the wool."

  link = copy_link(tab)
  expect room_seen(open_game(link)) == first_room
  expect watch(open_game(link)) == rest.map(words => "{words}.")
  friend = plan_for(link, [unwind, open_box, shoe_out, untie])
  cast(friend)
  expect stars_won(friend) == "3 of 3 stars"
}

test "refusals and passing on go by what's left of the list" {
  tab = make(Recipe { spells: [tie, light, wake] })
  tab.click("Strike out spell 2")
  expect tab.is_disabled("Copy the link") and tab.is_disabled("Hand it over")
  choose(tab, snuff)
  expect caption(tab) == "Snuff the candle. Blocked! The candle is already unlit."
  choose(tab, wake.opposite())
  expect caption(tab) == "That would take back spell 2."
  choose(tab, light)
  expect listed(tab) == ["Tie the shoe", "Wake the cat", "Light the candle"]
  expect numbers(tab) == "1 2 3"
  expect not tab.is_disabled("Copy the link") and not tab.is_disabled("Hand it over")
}

test "striking out a spell leaves mischief to do again" {
  set_time_limit(120s)
  words = "There's no mischief left to do."
  tab = make(nested_box)
  expect tab.is_visible(words)
  tab.click("Strike out spell 4")
  expect not tab.is_visible(words)
  choose(tab, light)
  expect listed(tab).find("Light the candle") == 12 and numbers(tab).ends_with("12 13")
  expect tab.is_visible(words)
}

test "striking out the only spell cuts it short, and leaves nothing to lose" {
  tab = make(Recipe { spells: [wake] })
  wait(each(0s, 800ms))
  expect caption(tab) == "Wake the cat."
  tab.click("Strike out spell 1")
  for _ in 0..5 {
    expect room_seen(tab) == first_room and hour_hand(tab) == "rotate(0.0)"
    wait(400ms)
  }

  expect tab.is_visible("Change noon")
  if each(true, false) { tab.click("The week") } else { tab.reload() }
  expect tab.is_visible("Play Monday") and not tab.browser_messages().has("Leave site?")
}

test "a spell that a later one needs isn't struck out until that one has gone" {
  tab = make(packed_wool)
  wait(2s)
  dusk = room_seen(tab)
  for (number, words) in [
    (1, "That would block spell 2: “The basket is shut.”"),
    (2, "That would make spell 3 take back spell 1."),
  ] {
    tab.click("Strike out spell {number}")
    expect caption(tab) == words and listed(tab) == packed_wool.spells.map(describe)
    expect room_seen(tab) == dusk and hour_hand(tab) == "rotate(30.0)"
  }

  tab.click("Strike out spell 3")
  expect caption(tab) == "Your afternoon ends with spell 2: Put the wool in the basket."
  tab.click("Strike out spell 2")
  tab.click("Strike out spell 1")
  expect listed(tab).is_empty() and room_seen(tab) == first_room
}

fn words_of(spell: Spell) -> Text { css(".listed .words", text: describe(spell)) }

test "a dragged spell is renumbered, and a new link has it there while an earlier one doesn't" {
  set_time_limit(120s)
  tab = make(boxed_shoe)
  wait(2s)
  dusk = room_seen(tab)
  earlier = copy_link(tab)
  expect earlier == "/?made=0400101010000631301169"

  tab.drag(words_of(light), words_of(tie))
  expect listed(tab) == [light, tie, shoe_in, shut_box].map(describe) and numbers(tab) == "1 2 3 4"
  expect room_seen(tab) == dusk and hour_hand(tab) == "rotate(40.0)"
  choose(tab, snuff)
  expect caption(tab) == "That would take back spell 1."
  later = copy_link(tab)
  expect later == "/?made=0400101010030061130552"
  expect watch(open_game(later)).first() == "Light the candle."
  expect watch(open_game(earlier)).last() == "Light the candle."
}

test "a move by the keys cuts the last spell short, and is handed over with the same noon" {
  set_time_limit(120s)
  tab = make(Recipe { ..hidden_cat, spells: [wind] + hidden_cat.spells })
  hold(tab, :keys, from: 0, to: 2)
  tab.press("space")
  expect tab.is_focused("Move Wind the wool") and numbers(tab) == "1 2 3 4"
  expect caption(tab) == "Your afternoon ends with spell 4: Wake the cat."
  expect room_seen(tab).contains("The cat is awake.") and hour_hand(tab) == "rotate(40.0)"

  tab.click("Hand it over")
  expect room_seen(tab)
    == first_room.replace("The cat is asleep. The box is open.", "The box is shut.")
  expect watch(tab)
    == ["Open the box.", "Take the cat out of the box.", "Wind the wool.", "Wake the cat."]
}

test "a move that would spoil a spell is refused, and the row goes back" {
  set_time_limit(120s)
  tab = make(packed_wool)
  link = copy_link(tab)
  for (from, to, words) in [
    (1, 0, "That would block spell 2: “The basket is shut.”"),
    (2, 1, "That would make spell 3 take back spell 1."),
    (2, 0, "That would block spell 3: “The basket is already shut.”"),
  ] {
    hold(tab, :keys, from, to)
    tab.press("space")
    wait(1s)
    expect caption(tab) == words and listed(tab) == packed_wool.spells.map(describe)
    tops = tab.bounding_boxes(css(".listed li")).map(box => box.y)
    expect tops[0] < tops[1] < tops[2] and copy_link(tab) == link
  }
}

test "the list can't be passed on while a spell is in the air, and drawn out of its place" {
  set_time_limit(120s)
  tab = make(boxed_shoe)
  hold(tab, :keys, from: 3, to: 3)
  expect not tab.is_disabled("Copy the link")
  for _ in 0..3 { tab.press("up") }
  wait(1s)
  expect tab.bounding_box(words_of(light)).y < tab.bounding_box(words_of(tie)).y
  expect tab.is_disabled("Copy the link") and tab.is_disabled("Hand it over")

  // Pressing a button mustn't put the spell back and then count as a click.
  tools = tab.bounding_box(css(".tools"))
  for x in [30.0, tools.width - 30.0] {
    tab.point_at(css(".tools"), x, tools.height - 20.0)
    tab.pointer_down()
    wait(200ms)
    tab.pointer_up()
    tab.finger_down(css(".tools"), x, tools.height - 20.0)
    wait(200ms)
    tab.finger_up()
    expect tab.copied() is none and tab.is_visible("Your afternoon")
  }

  (key, code) = each(("space", "0400101010030061130552"), ("escape", "0400101010000631301169"))
  tab.press_in("Move Light the candle", key)
  expect copy_link(tab) == "/?made={code}"
}

test "on a phone, a row's buttons suit a thumb, a swipe scrolls, and a finger that rests drags" {
  set_time_limit(120s)
  spells = [tie, shoe_in, shut_box, light, wind, wake]
  tab = make(Recipe { spells })
  tab.resize(320, 640)
  expect not tab.overflows_horizontally(css("html"))
  buttons = tab.bounding_boxes(css(".listed button"))
  expect buttons.count(box => box.width >= 44.0 and box.height >= 44.0) == 12

  tab.scroll_by(css("html"), 0, 2000)
  top = tab.bounding_box(css(".listed")).y
  tab.finger_down(words_of(light), 10.0, 10.0)
  tab.finger_move(words_of(light), 10.0, 110.0)
  tab.finger_up()
  expect tab.bounding_box(css(".listed")).y > top + 50.0 and listed(tab) == spells.map(describe)

  tab.scroll_by(css("html"), 0, 2000)
  tab.finger_down(words_of(light), 10.0, 10.0)
  wait(1s)
  tab.finger_move(words_of(tie), 10.0, 0.0)
  tab.finger_up()
  wait(1s)
  tab.tap("Strike out spell 5")
  expect listed(tab) == [light, tie, shoe_in, shut_box, wake].map(describe)
  expect tab.bounding_box(css(".caption")).y < 0.0
}

test "on a phone, a change that's refused brings its reason into view" {
  set_time_limit(120s)
  tab = make(packed_wool)
  tab.resize(320, 640)
  tab.scroll_by(css("html"), 0, 2000)
  expect tab.bounding_box(css(".caption")).y < 0.0
  tab.tap("Strike out spell 1")
  expect tab.bounding_box(css(".caption")).y.round() >= 0.0
}

test "the longest list can be tidied and handed over, and leaves no trace of that" {
  set_time_limit(120s)
  tab = make(all_the_mischief)
  tab.click("Strike out spell 15")
  hold(tab, :keys, from: 16, to: 0)
  tab.press("space")
  tidied = [wake] + all_the_mischief.spells[..14] + [wind, light]
  expect listed(tab) == tidied.map(describe)
  linked = open_game(copy_link(tab), browser: "friend's")
  wait(20s)

  tab.click("Hand it over")
  expect tab.screen() == linked.screen()
  expect watch(tab) == tidied.map(spell => "{describe(spell)}.")
}
