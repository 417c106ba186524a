import test_tabs { BrowserTab, css, wait }
import ../player { choose, open_game }

with test_tabs

fn turn(tab: BrowserTab, thing: Thing, is_on: Bool) {
  choose(tab, :turn(thing, is_on))
  wait(2s)
}

// A part that's drawn in only one of a thing's two states, and whether that's the one that's on.
const telltales: List<(Thing, Text, Bool)> = [
  (:shoe, ".bow", true),
  (:wool, `.ball[r="35"]`, true),
  (:cup, ".tea", true),
  (:candle, ".flame", true),
  (:umbrella, `.canopy[d*=" -64 -70 "]`, true),
  (:cat, ".eye", true),
  (:box, ".lid", false),
  (:basket, ".lid", false),
  (:trunk, ".lid", false),
]

test "every thing is drawn in the state that it's in" {
  tab = open_game()
  for (thing, part, shows_when_on) in telltales {
    for is_on in [true, false] {
      turn(tab, thing, is_on)
      is_drawn = tab.count(css(".scene [data-thing={thing.name}] {part}")) > 0
      expect is_drawn == (is_on == shows_when_on)
    }
  }
}
