import test_tabs { css, role, wait }
import ../player {
  caption, cast, choose, copy_link, make, open_game, room_seen, stars_won, verdict, watch,
  watch_and_write,
}
import ../rules/samples {
  Recipe, all_the_mischief, boxed_shoe, boxed_shoe_code, hidden_cat, hidden_cat_code, light,
  mischief_code, open_box, shoe_out, snuff, untie,
}
import ../rules/words { describe }

test "a friend who follows the link gets the same afternoon" with test_tabs {
  set_time_limit(120s)
  tab = open_game()
  tab.click("Tuesday, 4 spells, 0 of 3 stars")
  noon = room_seen(tab)
  spells = watch(tab)
  choose(tab, snuff)
  cast(tab)
  link = copy_link(tab, button: "Dare a friend")
  expect tab.is_visible("Copied a link to this very afternoon.")

  friend = open_game(link)
  expect room_seen(friend) == noon and watch(friend) == spells
}

test "a maker's link has the code for their noon and their spells" with test_tabs {
  set_time_limit(120s)
  (recipe, code) = each(
    (boxed_shoe, boxed_shoe_code),
    (hidden_cat, hidden_cat_code),
    (all_the_mischief, mischief_code),
  )
  expect copy_link(make(recipe)) == "/?made={code}"
}

test "a maker can go on after copying, and each link keeps what was listed then" with test_tabs {
  set_time_limit(120s)
  tab = make(Recipe { spells: boxed_shoe.spells[..3] })
  shorter = copy_link(tab)
  choose(tab, light)
  expect copy_link(tab) == "/?made={boxed_shoe_code}"
  expect watch(open_game(shorter, browser: "friend's"))
    == boxed_shoe.spells[..3].map(spell => "{describe(spell)}.")
}

test "an afternoon can only be passed on while it has three spells" with test_tabs {
  tab = make(Recipe { spells: [] })
  buttons = ["Copy the link", "Hand it over"]
  for spell in boxed_shoe.spells[..3] {
    expect buttons.all(button => tab.is_disabled(button))
    choose(tab, spell)
  }

  expect not buttons.any(button => tab.is_disabled(button))
  tab.click("Rub out the last spell")
  expect buttons.all(button => tab.is_disabled(button))
}

test "handing over starts a round at noon, with no trace of the list" with test_tabs {
  tab = make(boxed_shoe)
  tab.click("Hand it over")
  wait(2s)
  linked = open_game("/?made={boxed_shoe_code}")
  expect tab.is_visible("A friend's afternoon") and caption(tab).starts_with("Noon")
  expect tab.screen() == linked.screen() and room_seen(tab) == room_seen(linked)
  expect watch(tab) == watch(linked)

  // The spellbook was left open at the candle, which would give the last spell away.
  expect tab.attribute(role(:tab, "shoe"), "aria-selected") == "true"
}

test "an afternoon that's handed over can be lost, mended and passed on again" with test_tabs {
  set_time_limit(120s)
  tab = make(boxed_shoe)
  tab.click("Hand it over")
  watch_and_write(tab, [untie, open_box, shoe_out, snuff])
  cast(tab)
  expect verdict(tab) == "Not quite: 1 thing isn't as it was."
  expect tab.texts(css(".wrong b")) == ["The shoe is tied."]
  expect tab.texts(css(".steps .blocked small"))
    == ["Your step 1 was blocked. The shoe is inside the box."]

  tab.click("Mend the plan")
  tab.click("Strike out step 1")
  choose(tab, untie)
  cast(tab)
  expect stars_won(tab) == "1 of 3 stars"
  expect copy_link(tab, button: "Dare a friend") == "/?made={boxed_shoe_code}"
  tab.click("The week")
  expect tab.is_visible("0 of 21 stars")
}
