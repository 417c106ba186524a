// How the page speaks of spells, obstacles and rooms.
import ./room { Obstacle, Room }
import ./things { Spell, Thing }

// The button's word for turning a thing on or off.
table verb(thing: Thing, is_on: Bool) -> Str {
  :shoe     | true  => "Tie"
  :shoe     | false => "Untie"
  :wool     | true  => "Wind"
  :wool     | false => "Unwind"
  :cup      | true  => "Fill"
  :cup      | false => "Empty"
  :candle   | true  => "Light"
  :candle   | false => "Snuff"
  :umbrella | false => "Furl"
  :cat      | true  => "Wake"
  :cat      | false => "Lull"
  _         | true  => "Open"
  _         | false => "Shut"
}

table condition(thing: Thing, is_on: Bool) -> Str {
  :shoe     | true  => "tied"
  :shoe     | false => "untied"
  :wool     | true  => "wound"
  :wool     | false => "unwound"
  :cup      | true  => "full"
  :cup      | false => "empty"
  :candle   | true  => "lit"
  :candle   | false => "unlit"
  :umbrella | false => "furled"
  :cat      | true  => "awake"
  :cat      | false => "asleep"
  _         | true  => "open"
  _         | false => "shut"
}

fn why_it_stays_out(thing: Thing) -> Text {
  match thing {
    :cup => "The cup is full, and would spill."
    :candle => "The candle is lit, and would start a fire."
    :umbrella => "The umbrella is open, and won't fit."
    :cat => "The cat is awake, and won't have it."
    else => "The {thing.name} has to be shut before it can move."
  }
}

pub fn describe(spell: Spell) -> Text {
  match spell {
    :turn(thing, is_on) => "{verb(thing, is_on)} the {thing.name}"
    :put_in(thing, container) => "Put the {thing.name} in the {container.name}"
    :take_out(thing, container) => "Take the {thing.name} out of the {container.name}"
  }
}

pub fn explain(obstacle: Obstacle) -> Text {
  match obstacle {
    :inside(thing, holder) => "The {thing.name} is inside the {holder.name}."
    :already(thing, is_on) => "The {thing.name} is already {condition(thing, is_on)}."
    :shut(container) => "The {container.name} is shut."
    :occupied(container, occupant) => "The {occupant.name} is already in the {container.name}."
    :left_on(thing) => why_it_stays_out(thing)
    :too_big(thing, container) => "The {thing.name} won't fit in the {container.name}."
    :not_there(thing, container) => "The {thing.name} isn't in the {container.name}."
  }
}

// Such as "tied and in the box".
pub fn state_of(thing: Thing, room: Room) -> Text {
  now = condition(thing, room.is_on(thing))
  if room.holder(thing) is some(holder) { "{now} and in the {holder.name}" } else { now }
}

// What can be seen of a room, for someone who can't see the picture.
pub fn survey(room: Room, things: [Thing]) -> Text {
  things
    .filter(thing => room.is_in_sight(thing))
    .map(thing => "The {thing.name} is {state_of(thing, room)}.")
    .join(" ")
}
