import ./samples { shoe_and_cup }
import ./things { spells_for }
import ./week { Day }

test "no two spells have the same name" {
  spells = Thing.all.flat_map(thing => spells_for(thing, Thing.all))
  expect spells.size == 60 and Set.of(spells.map(spell => describe(spell))).size == 60
}

test "an afternoon reads as a story" {
  expect shoe_and_cup().spells().map(spell => describe(spell))
    == ["Tie the shoe", "Open the box", "Fill the cup", "Put the shoe in the box", "Shut the box"]
}

test "a survey leaves out what's under a lid" {
  expect survey(shoe_and_cup().dusk(), Day.monday.things())
    == "The wool is unwound. The cup is full. The box is shut."
  expect survey(shoe_and_cup().timeline.rooms[4], [:shoe, :box])
    == "The shoe is tied and in the box. The box is open."
}

// These are written out by hand, and scene.tests holds the same words to what's drawn.
data Wording { thing: Thing, turn_on: Text, on: Text, turn_off: Text, off: Text }

const wordings: List<Wording> = [
  Wording { thing: :shoe, turn_on: "Tie", on: "tied", turn_off: "Untie", off: "untied" },
  Wording { thing: :wool, turn_on: "Wind", on: "wound", turn_off: "Unwind", off: "unwound" },
  Wording { thing: :cup, turn_on: "Fill", on: "full", turn_off: "Empty", off: "empty" },
  Wording { thing: :candle, turn_on: "Light", on: "lit", turn_off: "Snuff", off: "unlit" },
  Wording { thing: :umbrella, turn_on: "Open", on: "open", turn_off: "Furl", off: "furled" },
  Wording { thing: :cat, turn_on: "Wake", on: "awake", turn_off: "Lull", off: "asleep" },
  Wording { thing: :box, turn_on: "Open", on: "open", turn_off: "Shut", off: "shut" },
  Wording { thing: :basket, turn_on: "Open", on: "open", turn_off: "Shut", off: "shut" },
  Wording { thing: :trunk, turn_on: "Open", on: "open", turn_off: "Shut", off: "shut" },
]

test "every thing has the right words for being turned on and off" {
  expect wordings.map(wording => wording.thing) == Thing.all
  for wording in wordings {
    Wording { thing, turn_on, on, turn_off, off } = wording
    expect describe(:turn(thing, true)) == "{turn_on} the {thing.name}"
    expect describe(:turn(thing, false)) == "{turn_off} the {thing.name}"
    expect state_of(thing, Room().after(:turn(thing, true))) == on
    expect state_of(thing, Room()) == off
    expect explain(:already(thing, true)) == "The {thing.name} is already {on}."
    expect explain(:already(thing, false)) == "The {thing.name} is already {off}."
  }
}

test describe {
  :put_in(:basket, :trunk) => "Put the basket in the trunk"
  :take_out(:cat, :basket) => "Take the cat out of the basket"
}

test explain {
  :inside(:shoe, :box)      => "The shoe is inside the box."
  :already(:candle, false)  => "The candle is already unlit."
  :shut(:box)               => "The box is shut."
  :occupied(:basket, :cat)  => "The cat is already in the basket."
  :left_on(:cup)            => "The cup is full, and would spill."
  :left_on(:candle)         => "The candle is lit, and would start a fire."
  :left_on(:umbrella)       => "The umbrella is open, and won't fit."
  :left_on(:cat)            => "The cat is awake, and won't have it."
  :left_on(:box)            => "The box has to be shut before it can move."
  :left_on(:basket)         => "The basket has to be shut before it can move."
  :too_big(:basket, :box)   => "The basket won't fit in the box."
  :not_there(:wool, :trunk) => "The wool isn't in the trunk."
}
