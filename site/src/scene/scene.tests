import test_tabs { BrowserTab, css, role, wait }
import ../player { caption, choose, open_game, room_seen }

with test_tabs

fn turn(tab: BrowserTab, thing: Thing, is_on: Bool) {
  choose(tab, :turn(thing, is_on))
  wait(2s)
}

// A part that's drawn in only one of a thing's two states, and whether that's the one that's on.
const telltales: List<(Thing, Text, Bool)> = [
  (:shoe, ".bow", true),
  (:wool, `.ball[r="35"]`, true),
  (:cup, ".tea", true),
  (:candle, ".flame", true),
  (:umbrella, `.canopy[d*=" -64 -70 "]`, true),
  (:cat, ".eye", true),
  (:box, ".lid", false),
  (:basket, ".lid", false),
  (:trunk, ".lid", false),
]

fn looks_on(tab: BrowserTab, thing: Thing) -> Bool {
  (_, part, shows_when_on) = telltales.first_where(it => it.0 == thing) else panic("no telltale")
  (tab.count(css(".scene [data-thing={thing.name}] {part}")) > 0) == shows_when_on
}

test "every thing is drawn in the state that it's in" {
  tab = open_game()
  for thing in Thing.all {
    for is_on in [true, false] {
      turn(tab, thing, is_on)
      expect looks_on(tab, thing) == is_on
    }
  }
}

// `choose` asks the game what a spell is called, so it would follow two names that were swapped.
test "a button's words, the caption and the room's description all agree with the drawing" {
  tab = open_game()
  for (thing, button, sentence, is_on) in [
    (Thing.shoe, "Tie the shoe", "The shoe is tied.", true),
    (Thing.wool, "Wind the wool", "The wool is wound.", true),
    (Thing.cup, "Empty the cup", "The cup is empty.", false),
    (Thing.candle, "Light the candle", "The candle is lit.", true),
    (Thing.umbrella, "Furl the umbrella", "The umbrella is furled.", false),
    (Thing.cat, "Wake the cat", "The cat is awake.", true),
    (Thing.cat, "Lull the cat", "The cat is asleep.", false),
    (Thing.box, "Shut the box", "The box is shut.", false),
    (Thing.basket, "Open the basket", "The basket is open.", true),
    (Thing.trunk, "Open the trunk", "The trunk is open.", true),
  ] {
    tab.click(role(:tab, thing.name))
    tab.click(role(:button, button))
    wait(2s)
    expect caption(tab) == "{button}." and room_seen(tab).contains(sentence)
    expect looks_on(tab, thing) == is_on
  }
}
