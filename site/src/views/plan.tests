import test_tabs { css, role, wait }
import ../player {
  candle_win, caption, cast, choose, hour_hand, listed, numbers, plan_for_candle, room_seen,
  stars_won, verdict,
}
import ../rules/samples { candle_in, open_box, shut_box, snuff, unwind }
import ../rules/things { Spell }
import ../rules/words { describe }

with test_tabs

test "writing a plan leaves the room alone" {
  tab = plan_for_candle([])
  expect tab.is_disabled("Cast the plan")
  dusk = room_seen(tab)
  choose(tab, snuff)
  choose(tab, open_box)
  wait(5s)
  expect listed(tab) == ["Snuff the candle", "Open the box"]
  expect tab.is_visible("Pip cast 5 spells. You've written 2.")
  expect caption(tab) == "Your plan ends with step 2: Open the box."
  expect room_seen(tab) == dusk
}

test "a step's picture shows its thing as the spell leaves it" {
  tab = plan_for_candle([snuff])
  expect tab.count(css(".line .picture")) == 1 and tab.count(css(".line .flame")) == 0
  choose(tab, snuff.opposite())
  expect tab.count(css(".line .picture")) == 2 and tab.count(css(".line .flame")) == 1
}

test "the spellbook has only the day's things" {
  tab = plan_for_candle([])
  expect tab.texts(role(:tab)) == ["shoe", "wool", "cup", "candle", "box", "basket"]
  expect tab.count(css(".spells button")) == 6
}

test "striking out one of two like steps leaves the other" {
  tab = plan_for_candle([snuff, unwind, snuff])
  tab.click("Strike out step 1")
  expect listed(tab) == ["Unwind the wool", "Snuff the candle"]
  expect numbers(tab) == "1 2"
}

test "striking out the only step leaves the plan as it began" {
  tab = plan_for_candle([snuff])
  expect tab.count(css(".hint")) == 0
  tab.click("Strike out step 1")
  expect tab.is_disabled("Cast the plan")
  expect tab.has_text(css(".hint"), "Pick a thing from the spellbook")
  expect caption(tab) == "Six o'clock. Oh dear. How did it all go?"
}

test "a step that's written after one was struck out can be struck out by itself" {
  tab = plan_for_candle([snuff, unwind, open_box])
  tab.click("Strike out step 1")
  choose(tab, shut_box)
  tab.click("Strike out step 1")
  choose(tab, snuff)
  tab.click("Strike out step 2")
  expect listed(tab) == ["Open the box", "Snuff the candle"]
}

test "an order that isn't the exact reverse wins too" {
  tab = plan_for_candle(candle_win)
  tab.click("Cast the plan")
  wait(2s)
  expect caption(tab) == "Open the box." and hour_hand(tab) == "rotate(144.0)"
  expect verdict(tab) == ""
  wait(10s)
  expect verdict(tab) == "It never happened." and hour_hand(tab) == "rotate(0.0)"
  expect stars_won(tab) == "3 of 3 stars"
  expect tab.count(css(".verdict .earned")) == 3
  tab.click("On to Thursday")
  expect caption(tab) == "Noon on Thursday. This is how the room has to end up."
}

test "a blocked step is shown in the room, and the rest of the plan goes on" {
  tab = plan_for_candle([open_box, candle_in, snuff, shut_box, unwind])
  tab.click("Cast the plan")
  wait(4s)
  expect caption(tab)
    == "Put the candle in the box. Blocked! The candle is lit, and would start a fire."
  expect tab.attribute(css(".blockage"), "data-culprit") == "candle"
  wait(3.5s)
  expect tab.count(css(".line .failed")) == 1 and tab.count(css(".line .worked")) == 2
  wait(10s)
  expect verdict(tab) == "Not quite: 1 thing isn't as it was."
  expect tab.texts(css(".wrong b")) == ["The candle is unlit."]
  expect tab.count(css(".wrong .picture")) == 1 and tab.count(css(".wrong .flame")) == 0
  expect tab.texts(css(".wrong small")) == ["At noon it was unlit and in the box."]
}

test "a plan that's being cast shows which step it has reached, and how the others went" {
  tab = plan_for_candle([candle_in, snuff, unwind])
  tab.click("Cast the plan")
  wait(6s)
  expect caption(tab) == "Unwind the wool." and tab.is_visible("Spell 3 of 3")
  expect tab.texts(css(".line[aria-current] .words")) == ["Unwind the wool"]
  expect tab.attribute(css(".line:nth-child(1) .failed"), "aria-label")
    == "Blocked. The box is shut."
  expect tab.count(css(".line:nth-child(2) .worked")) == 1
}

test "a plan with a blocked step still wins if the room is restored" {
  tab = plan_for_candle([candle_in, snuff, open_box, candle_in, shut_box, unwind])
  cast(tab)
  expect verdict(tab) == "It never happened."
  expect stars_won(tab) == "2 of 3 stars"
  expect tab.is_visible("First try, with 1 spell wasted.")
}

test "mending starts again from dusk, with the plan as it was" {
  tab = plan_for_candle([snuff, open_box, candle_in])
  dusk = room_seen(tab)
  cast(tab)
  expect verdict(tab) == "Not quite: 2 things aren't as they were."
  tab.click("Mend the plan")
  wait(20s)
  expect room_seen(tab) == dusk and listed(tab).size == 3
  choose(tab, shut_box)
  choose(tab, unwind)
  cast(tab)
  expect stars_won(tab) == "1 of 3 stars"
}

test "the clock goes back while a step is undone, and past six with a stray one" {
  for (spell, angle) in [(snuff, "rotate(144.0)"), (Spell.turn(:cup, false), "rotate(210.0)")] {
    tab = plan_for_candle([spell, unwind])
    tab.click("Cast the plan")
    wait(1.5s)
    expect caption(tab) == "{describe(spell)}." and hour_hand(tab) == angle
  }
}
