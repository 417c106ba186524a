// Moving a row of the plan or of a maker's list.
import test_tabs { BrowserTab, css, wait }
import ../player {
  caption, cast, choose, copy_link, first_room, hour_hand, listed, make, numbers, open_game,
  plan_for_candle, room_seen, stars_won, verdict, watch,
}
import ../rules/samples {
  Recipe, all_the_mischief, boxed_shoe, candle_in, hidden_cat, light, open_box, packed_wool,
  shoe_in, shut_box, snuff, tie, unwind, wake, wind,
}
import ../rules/things { Spell }
import ../rules/words { describe }

with test_tabs

type Grip = keys | clicked_handle | tapped_handle | mouse | finger

fn handle(at: Int) -> Text { css(".scroll li:nth-child({at + 1}) > button") }

// Lifts a row of a plan or a maker's list, and takes it to another place without putting it down.
fn hold(tab: BrowserTab, grip: Grip, from: Int, to: Int) {
  match grip {
    :keys => tab.press_in(handle(from), "space")
    :clicked_handle => tab.click(handle(from))
    :tapped_handle => tab.tap(handle(from))
    :mouse => {
      tab.hover(handle(from))
      tab.pointer_down()
      tab.point_at(css(".scroll ul"), 10.0, top_of_row(tab, to))
    }
    :finger => {
      tab.finger_down(handle(from), 10.0, 10.0)
      tab.finger_move(css(".scroll ul"), 10.0, top_of_row(tab, to))
    }
  }

  if grip is not :mouse | :finger {
    for _ in 0..(to - from).abs() {
      tab.press(if to < from { "up" } else { "down" })
    }
  }
}

fn top_of_row(tab: BrowserTab, at: Int) -> F64 {
  tab.bounding_box(handle(at)).y - tab.bounding_box(css(".scroll ul")).y
}

fn words_of(spell: Spell) -> Text { css(".words", text: describe(spell)) }

test "a step can be dragged to another place" {
  tab = plan_for_candle([snuff, unwind, open_box])
  tab.drag(words_of(open_box), words_of(unwind))
  expect listed(tab) == ["Snuff the candle", "Open the box", "Unwind the wool"]
}

test "a dragged spell is renumbered, and a new link has it there while an earlier one doesn't" {
  set_time_limit(120s)
  tab = make(boxed_shoe)
  wait(2s)
  dusk = room_seen(tab)
  earlier = copy_link(tab)
  expect earlier == "/?made=0400101010000631301169"

  tab.drag(words_of(light), words_of(tie))
  expect listed(tab) == [light, tie, shoe_in, shut_box].map(describe) and numbers(tab) == "1 2 3 4"
  expect room_seen(tab) == dusk and hour_hand(tab) == "rotate(40.0)"
  choose(tab, snuff)
  expect caption(tab) == "That would take back spell 1."
  later = copy_link(tab)
  expect later == "/?made=0400101010030061130552"
  expect watch(open_game(later)).first() == "Light the candle."
  expect watch(open_game(earlier)).last() == "Light the candle."
}

test "a move by the keys cuts the last spell short, and is handed over with the same noon" {
  set_time_limit(120s)
  tab = make(Recipe { ..hidden_cat, spells: [wind] + hidden_cat.spells })
  hold(tab, :keys, from: 0, to: 2)
  tab.press("space")
  expect tab.is_focused("Move Wind the wool") and numbers(tab) == "1 2 3 4"
  expect caption(tab) == "Your afternoon ends with spell 4: Wake the cat."
  expect room_seen(tab).contains("The cat is awake.") and hour_hand(tab) == "rotate(40.0)"

  tab.click("Hand it over")
  expect room_seen(tab)
    == first_room.replace("The cat is asleep. The box is open.", "The box is shut.")
  expect watch(tab)
    == ["Open the box.", "Take the cat out of the box.", "Wind the wool.", "Wake the cat."]
}

test "a move that would spoil a spell is refused, and the row goes back" {
  set_time_limit(120s)
  tab = make(packed_wool)
  link = copy_link(tab)
  for (from, to, words) in [
    (1, 0, "That would block spell 2: “The basket is shut.”"),
    (2, 1, "That would make spell 3 take back spell 1."),
    (2, 0, "That would block spell 3: “The basket is already shut.”"),
  ] {
    hold(tab, :keys, from, to)
    tab.press("space")
    wait(1s)
    expect caption(tab) == words and listed(tab) == packed_wool.spells.map(describe)
    tops = tab.bounding_boxes(css(".lines li")).map(box => box.y)
    expect tops[0] < tops[1] < tops[2] and copy_link(tab) == link
  }
}

test "on a phone, a row's buttons suit a thumb, a swipe scrolls, and a finger that rests drags" {
  set_time_limit(120s)
  spells = [tie, shoe_in, shut_box, light, wind, wake]
  tab = make(Recipe { spells })
  tab.resize(320, 640)
  expect not tab.overflows_horizontally(css("html"))
  buttons = tab.bounding_boxes(css(".lines button"))
  expect buttons.count(box => box.width >= 44.0 and box.height >= 44.0) == 12

  tab.scroll_by(css("html"), 0, 2000)
  top = tab.bounding_box(css(".lines")).y
  tab.finger_down(words_of(light), 10.0, 10.0)
  tab.finger_move(words_of(light), 10.0, 110.0)
  tab.finger_up()
  expect tab.bounding_box(css(".lines")).y > top + 50.0 and listed(tab) == spells.map(describe)

  tab.scroll_by(css("html"), 0, 2000)
  tab.finger_down(words_of(light), 10.0, 10.0)
  wait(1s)
  tab.finger_move(words_of(tie), 10.0, 0.0)
  tab.finger_up()
  wait(1s)
  tab.tap("Strike out spell 5")
  expect listed(tab) == [light, tie, shoe_in, shut_box, wake].map(describe)
  expect tab.bounding_box(css(".caption")).y < 0.0
}

test "on a phone, a swipe on a handle moves its row at once, in either list" {
  set_time_limit(120s)
  spells = [tie, light, wind]
  tab = if each(true, false) { plan_for_candle(spells) } else { make(Recipe { spells }) }
  tab.resize(390, 800)
  tab.scroll_by(css("html"), 0, 2000)
  hold(tab, :finger, from: 2, to: 0)
  tab.finger_up()
  expect listed(tab) == [wind, tie, light].map(describe)
}

test "on a phone, a maker's handle and cross are larger than a plan's" {
  set_time_limit(120s)
  for (tab, cross, handle_size, cross_size) in [
    (plan_for_candle([tie]), "Strike out step 1", 32.0, 26.0),
    (make(Recipe { spells: [tie] }), "Strike out spell 1", 44.0, 44.0),
  ] {
    tab.resize(390, 800)
    for (button, size) in [("Move Tie the shoe", handle_size), (cross, cross_size)] {
      box = tab.bounding_box(button)
      expect box.width.round() == size and box.height.round() == size
    }
  }
}

test "the longest list can be tidied and handed over, and leaves no trace of that" {
  set_time_limit(120s)
  tab = make(all_the_mischief)
  tab.click("Strike out spell 15")
  hold(tab, :keys, from: 16, to: 0)
  tab.press("space")
  tidied = [wake] + all_the_mischief.spells[..14] + [wind, light]
  expect listed(tab) == tidied.map(describe)
  linked = open_game(copy_link(tab), browser: "friend's")
  wait(20s)

  tab.click("Hand it over")
  expect tab.screen() == linked.screen()
  expect watch(tab) == tidied.map(spell => "{describe(spell)}.")
}

// While a row is held, nothing is cast or passed on.

// A tab won't press a disabled button, as a person can. So they aim at its place on the paper.
fn middle_of_cast(tab: BrowserTab) -> (F64, F64) {
  (paper, button) = (tab.bounding_box(css(".scroll")), tab.bounding_box("Cast the plan"))
  (button.x - paper.x + button.width / 2.0, button.y - paper.y + button.height / 2.0)
}

fn click_cast(tab: BrowserTab) {
  (x, y) = middle_of_cast(tab)
  tab.point_at(css(".scroll"), x, y)
  tab.pointer_down()
  wait(200ms)
  tab.pointer_up()
}

fn tap_cast(tab: BrowserTab) {
  (x, y) = middle_of_cast(tab)
  tab.finger_down(css(".scroll"), x, y, finger: 2)
  wait(200ms)
  tab.finger_up(finger: 2)
}

// The rows show a winning order, and the order that was written loses.
fn holding_the_last_step() -> BrowserTab {
  tab = plan_for_candle([unwind, snuff, candle_in, shut_box, open_box])
  hold(tab, :keys, from: 4, to: 2)
  click_cast(tab)
  expect tab.is_visible("Pip cast 5 spells. You've written 5.")
  tap_cast(tab)
  expect tab.is_visible("Pip cast 5 spells. You've written 5.")
  tab
}

test "nothing is cast until a held step is put down, and the first try is kept" {
  set_time_limit(120s)
  tab = holding_the_last_step()
  tab.press_in("Move Open the box", "space")
  cast(tab)
  expect stars_won(tab) == "3 of 3 stars"
}

test "a held step that's let go of by Escape goes back, and the plan is cast as it was" {
  set_time_limit(120s)
  tab = holding_the_last_step()
  tab.press_in("Move Open the box", "escape")
  cast(tab)
  expect verdict(tab) == "Not quite: 2 things aren't as they were."
  expect tab.texts(css(".steps .blocked small")) == [
    "Your step 3 was blocked. The box is shut.",
    "Your step 4 was blocked. The box is already shut.",
  ]
}

// The rows as they're drawn, from the top.
fn showing(tab: BrowserTab) -> List<Text> {
  (words, boxes) = (listed(tab), tab.bounding_boxes(css(".line .words")))
  List.filled_by(words.size, at => at).sorted_by(at => boxes[at].y).map(at => words[at])
}

type Press = click | tap | enter

test "however a step is held and the button is pressed, no order is cast that isn't showing" {
  set_time_limit(120s)
  grip = each(Grip.all)

  // There's only one mouse.
  press = each(Press.all.filter(press => not (grip == :mouse and press == :click)))
  tab = plan_for_candle([unwind, snuff, open_box])
  tab.focus("Cast the plan")
  hold(tab, grip, from: 2, to: 0)
  wait(1s)
  seen = showing(tab)
  expect seen == [open_box, unwind, snuff].map(describe)

  match press {
    :click => click_cast(tab)
    :tap => tap_cast(tab)
    :enter => tab.press("enter")
  }

  expect tab.is_visible("Cast the plan") and showing(tab) == seen
}

test "a held step goes back when another is written, and the plan can then be cast" {
  set_time_limit(120s)
  tab = plan_for_candle([unwind, snuff, open_box])
  hold(tab, :keys, from: 2, to: 0)
  choose(tab, candle_in)
  wait(1s)
  expect showing(tab) == [unwind, snuff, open_box, candle_in].map(describe)
  expect numbers(tab) == "1 2 3 4" and tab.is_enabled("Cast the plan")
}

test "a held spell goes back when another is chosen, and the link has them as they were chosen" {
  set_time_limit(120s)
  tab = make(boxed_shoe)
  hold(tab, :keys, from: 3, to: 0)
  choose(tab, wind)
  wait(1s)
  expect showing(tab) == [tie, shoe_in, shut_box, light, wind].map(describe)
  expect copy_link(tab) == "/?made=050010101000063113011122"
}

test "a step that's held in its own place doesn't stop the plan from being cast" {
  set_time_limit(120s)
  tab = plan_for_candle([unwind, snuff])
  hold(tab, :keys, from: 1, to: 0)
  tab.press("down")
  click_cast(tab)
  expect tab.is_visible("Skip to the end") and showing(tab) == [unwind, snuff].map(describe)
}

test "the list can't be passed on while a spell is in the air, and drawn out of its place" {
  set_time_limit(120s)
  tab = make(boxed_shoe)
  hold(tab, :keys, from: 3, to: 3)
  expect not tab.is_disabled("Copy the link")
  for _ in 0..3 { tab.press("up") }
  wait(1s)
  expect tab.bounding_box(words_of(light)).y < tab.bounding_box(words_of(tie)).y
  expect tab.is_disabled("Copy the link") and tab.is_disabled("Hand it over")

  // Pressing a button mustn't put the spell back and then count as a click.
  tools = tab.bounding_box(css(".tools"))
  for x in [30.0, tools.width - 30.0] {
    tab.point_at(css(".tools"), x, tools.height - 20.0)
    tab.pointer_down()
    wait(200ms)
    tab.pointer_up()
    tab.finger_down(css(".tools"), x, tools.height - 20.0)
    wait(200ms)
    tab.finger_up()
    expect tab.copied() is none and tab.is_visible("Your afternoon")
  }

  (key, code) = each(("space", "0400101010030061130552"), ("escape", "0400101010000631301169"))
  tab.press_in("Move Light the candle", key)
  expect copy_link(tab) == "/?made={code}"
}

// What a screen reader is told when a row is put down.

fn announced(tab: BrowserTab) -> List<Text> {
  tab.texts(css("[aria-live], [role=status], [role=alert]")).filter(words => not words.is_empty())
}

test "a plan that's mended by a move is announced and numbered again, and wins one star" {
  set_time_limit(120s)
  tab = plan_for_candle([unwind, snuff, candle_in, shut_box, open_box])
  cast(tab)
  expect verdict(tab).starts_with("Not quite")
  tab.click("Mend the plan")
  hold(tab, :keys, from: 4, to: 2)
  expect tab.is_disabled("Cast the plan")
  tab.press("space")
  expect announced(tab).has("Dropped Open the box, 3 of 5 in Your plan.")
  expect numbers(tab) == "1 2 3 4 5" and caption(tab) == "Your plan ends with step 5: Shut the box."
  cast(tab)
  expect stars_won(tab) == "1 of 3 stars"
}

test "a refused move is announced with its reason, and isn't said to have been made" {
  set_time_limit(120s)
  tab = make(packed_wool)
  hold(tab, :keys, from: 1, to: 0)
  always(
    () => not announced(tab).has("Dropped Put the wool in the basket, 1 of 3 in Your afternoon."),
    () => tab.press("space"),
  )
  expect announced(tab).has("That would block spell 2: “The basket is shut.”")
  expect listed(tab) == packed_wool.spells.map(describe)
  expect tab.is_focused("Move Put the wool in the basket")

  choose(tab, wake)
  hold(tab, :keys, from: 3, to: 2)
  tab.press("space")
  expect listed(tab).find("Wake the cat") == 2
  expect announced(tab).has("Dropped Wake the cat, 3 of 4 in Your afternoon.")
}

// The first two moves are refused, for each of the two reasons, and the last is made.
test "however a spell is moved, it's said to be where it really is, and isn't left in the air" {
  set_time_limit(120s)
  grip = each(Grip.all)
  spells = packed_wool.spells + [wake]
  tab = make(Recipe { spells })
  for (from, to, ends_at) in [(1, 0, 1), (2, 1, 2), (3, 0, 0)] {
    if grip is :clicked_handle | :tapped_handle {
      for at in [from, to] {
        if grip == :clicked_handle { tab.click(handle(at)) } else { tab.tap(handle(at)) }
      }
    } else {
      hold(tab, grip, from, to)
      wait(1s)
      match grip {
        :mouse => tab.pointer_up()
        :finger => tab.finger_up()
        else => tab.press("space")
      }
    }

    wait(1s)
    name = describe(spells[from])
    expect listed(tab).find(name) == ends_at and not tab.is_disabled("Copy the link")
    expect announced(tab).filter(words => words.contains(" of 4"))
      == ["Dropped {name}, {ends_at + 1} of 4 in Your afternoon."]
    expect announced(tab).any(words => words.starts_with("That would")) == (ends_at != to)
  }
}
