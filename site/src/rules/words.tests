import ./samples { shoe_and_cup }
import ./things { spells_for }
import ./week { Day }

test "no two spells have the same name" {
  spells = Thing.all.flat_map(thing => spells_for(thing, Thing.all))
  expect spells.size == 60 and Set.of(spells.map(spell => describe(spell))).size == 60
}

test "an afternoon reads as a story" {
  expect shoe_and_cup().spells().map(spell => describe(spell))
    == ["Tie the shoe", "Open the box", "Fill the cup", "Put the shoe in the box", "Shut the box"]
}

test "a survey leaves out what's under a lid" {
  expect survey(shoe_and_cup().dusk(), Day.monday.things())
    == "The wool is unwound. The cup is full. The box is shut."
  expect survey(shoe_and_cup().timeline.rooms[4], [:shoe, :box])
    == "The shoe is tied and in the box. The box is open."
}

test "an obstacle names what's in the way" {
  expect explain(:inside(:shoe, :box)) == "The shoe is inside the box."
  expect explain(:occupied(:basket, :cat)) == "The cat is already in the basket."
  expect explain(:already(:candle, false)) == "The candle is already unlit."
  expect explain(:left_on(:box)) == "The box has to be shut before it can move."
}
