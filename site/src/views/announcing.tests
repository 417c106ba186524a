// What a screen reader is told when a maker puts a spell down.
import test_tabs { BrowserTab, css, wait }
import ../player { Grip, choose, handle, hold, listed, make }
import ../rules/samples { Recipe, packed_wool, wake }
import ../rules/words { describe }

with test_tabs

fn announced(tab: BrowserTab) -> List<Text> {
  tab.texts(css("[aria-live], [role=status], [role=alert]")).filter(words => not words.is_empty())
}

test "a refused move is announced with its reason, and isn't said to have been made" {
  set_time_limit(120s)
  tab = make(packed_wool)
  hold(tab, :keys, from: 1, to: 0)
  always(
    () => not announced(tab).has("Dropped Put the wool in the basket, 1 of 3 in Your afternoon."),
    () => tab.press("space"),
  )
  expect announced(tab).has("That would block spell 2: “The basket is shut.”")
  expect listed(tab) == packed_wool.spells.map(describe)
  expect tab.is_focused("Move Put the wool in the basket")

  choose(tab, wake)
  hold(tab, :keys, from: 3, to: 2)
  tab.press("space")
  expect listed(tab).find("Wake the cat") == 2
  expect announced(tab).has("Dropped Wake the cat, 3 of 4 in Your afternoon.")
}

// The first two moves are refused, for each of the two reasons, and the last is made.
test "however a spell is moved, it's said to be where it really is, and isn't left in the air" {
  set_time_limit(120s)
  grip = each(Grip.all)
  spells = packed_wool.spells + [wake]
  tab = make(Recipe { spells })
  for (from, to, ends_at) in [(1, 0, 1), (2, 1, 2), (3, 0, 0)] {
    if grip is :clicked_handle | :tapped_handle {
      for at in [from, to] {
        if grip == :clicked_handle { tab.click(handle(at)) } else { tab.tap(handle(at)) }
      }
    } else {
      hold(tab, grip, from, to)
      wait(1s)
      match grip {
        :mouse => tab.pointer_up()
        :finger => tab.finger_up()
        else => tab.press("space")
      }
    }

    wait(1s)
    name = describe(spells[from])
    expect listed(tab).find(name) == ends_at and not tab.is_disabled("Copy the link")
    expect announced(tab).filter(words => words.contains(" of 4"))
      == ["Dropped {name}, {ends_at + 1} of 4 in Your afternoon."]
    expect announced(tab).any(words => words.starts_with("That would")) == (ends_at != to)
  }
}
