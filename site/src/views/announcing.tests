// What a screen reader is told when a maker puts a spell down.
import test_tabs { BrowserTab, css }
import ../player { carry, choose, listed, make }
import ../rules/samples { packed_wool, wake }
import ../rules/words { describe }

with test_tabs

fn announced(tab: BrowserTab) -> List<Text> {
  tab.texts(css("[aria-live], [role=status], [role=alert]")).filter(words => not words.is_empty())
}

test "a refused move is announced with its reason, and isn't said to have been made" {
  set_time_limit(120s)
  tab = make(packed_wool)
  carry(tab, packed_wool.spells[1], "up", 1)
  always(
    () => not announced(tab).has("Dropped Put the wool in the basket, 1 of 3 in Your afternoon."),
    () => tab.press("space"),
  )
  expect announced(tab).has("That would block spell 2: “The basket is shut.”")
  expect listed(tab) == packed_wool.spells.map(describe)
  expect tab.is_focused("Move Put the wool in the basket")

  choose(tab, wake)
  carry(tab, wake, "up", 1)
  tab.press("space")
  expect listed(tab).find("Wake the cat") == 2
  expect announced(tab).has("Dropped Wake the cat, 3 of 4 in Your afternoon.")
}
