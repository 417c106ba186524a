// Following a link to a friend's afternoon, and playing it.
import test_tabs { css, role, wait }
import ../player {
  caption, cast, choose, open_game, plan_for, room_seen, stars_won, verdict, watch,
}
import ../rules/samples {
  all_the_mischief, boxed_shoe_code, drain, fill, hidden_cat_code, mischief_code, open_box,
  shoe_out, shut_box, snuff, tie, untie,
}
import ../rules/things { Spell }

with test_tabs

const shoe_link = "/?made={boxed_shoe_code}"
const damaged = "This link is damaged. Ask your friend to send it again."

test "a link shows its spells in order, whatever else it says, and then leaves the address" {
  tab = open_game(shoe_link + each("", "&day=monday&seed=1&from=chat"))
  expect tab.is_visible("A friend's afternoon") and not tab.address().contains("=")
  expect tab.is_visible("Pip is about to cast 4 spells, and you'll only see them once.")
  expect caption(tab) == "Noon on a friend's afternoon. This is how the room has to end up."
  expect watch(tab)
    == ["Tie the shoe.", "Put the shoe in the box.", "Shut the box.", "Light the candle."]
  expect tab.count(role(:tab)) == 9

  tab.reload()
  expect tab.browser_messages().has("Leave site?")
  expect tab.is_visible("Play Monday") and not tab.is_visible(damaged)
}

test "a friend's stars are shown and never saved, and the link can earn them again" {
  for _ in 0..2 {
    tab = plan_for(shoe_link + "&day=monday&seed=1", [snuff, open_box, shoe_out, untie])
    cast(tab)
    expect verdict(tab) == "It never happened." and stars_won(tab) == "3 of 3 stars"
    tab.click("The week")
    expect tab.is_visible("0 of 21 stars")
    tab.reload()
    expect tab.is_visible("0 of 21 stars")
    expect tab.stored(:local, "undo-the-afternoon.scores") is none
  }
}

test "waste is judged by the afternoon's own number of spells, and a blocked step can still win" {
  plan: List<Spell> = [:turn(:cat, false), :put_in(:cat, :box), shut_box, drain, fill, fill]
  (length, stars, praise) = each(
    (3, 3, "First try, and not a spell wasted."),
    (5, 2, "First try, with 2 spells wasted."),
    (6, 2, "First try, with 3 spells wasted."),
  )
  tab = open_game("/?made={hidden_cat_code}")
  expect room_seen(tab).contains("The box is shut.") and not room_seen(tab).contains("cat")
  expect watch(tab) == ["Open the box.", "Take the cat out of the box.", "Wake the cat."]
  for spell in plan[..length] { choose(tab, spell) }
  cast(tab)
  expect stars_won(tab) == "{stars} of 3 stars" and tab.is_visible(praise)
}

test "the longest afternoon is won by its 18 opposites, on nine threads" {
  set_time_limit(120s)
  tab = plan_for(
    "/?made={mischief_code}",
    all_the_mischief.spells.reversed().map(spell => spell.opposite()),
  )
  cast(tab)
  expect stars_won(tab) == "3 of 3 stars"
  expect tab.count(css("[data-spool]")) == 9 and tab.count(css(".steps .undone")) == 18
}

test "a player who loses a friend's afternoon can be shown how" {
  noon = room_seen(open_game(shoe_link))
  tab = plan_for(shoe_link, [untie])
  cast(tab)
  expect room_seen(tab) != noon
  tab.click("Show me how")
  wait(8s)
  expect room_seen(tab) == noon
}

test "a damaged link gives the first screen and says so, even if it names a day too" {
  code = boxed_shoe_code
  ending = each(
    "",
    "=",
    "={code[..21]}",
    "={code}0",
    "={code}x",
    "=1{code[1..]}",
    "={code}%",
    "={code}+",
    "=%ff",
  )
  tab = open_game("/?made{ending}{each("", "&day=monday&seed=1")}")
  expect tab.is_visible(damaged) and not tab.is_visible("Watch the afternoon")
  expect not tab.address().contains("made")

  tab.click("Play Monday")
  tab.click("The week")
  expect not tab.is_visible(damaged)
}

test "a damaged link's message stays through practice, and goes once something is started" {
  tab = open_game("/?made=0400101010000631301168")
  expect tab.is_visible(damaged)
  choose(tab, tie)
  wait(2s)
  expect tab.is_visible(damaged)
  tab.click("Make an afternoon")
  tab.click("The week")
  expect tab.is_visible("Play Monday") and not tab.is_visible(damaged)
}

test "a friend's verdict offers making in place of another day, after a win or a loss" {
  plan: List<Spell> = [snuff, open_box, shoe_out, untie]
  (length, offers) = each((4, ""), (3, "Mend the plan, Show me how, "))
  tab = plan_for(shoe_link, plan[..length])
  cast(tab)
  expect tab.texts(css(".verdict button")).join(", ") == "{offers}Make an afternoon, Dare a friend"

  // A replay that's under way mustn't carry on in the maker's room.
  tab.click("Replay step 1")
  tab.click("Make an afternoon")
  choose(tab, :turn(:cat, true))
  wait(10s)
  expect tab.is_visible("Start the clock") and room_seen(tab).contains("The cat is awake.")
}
