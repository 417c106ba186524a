// Afternoons that are written by hand, and a slow search, for other tests to share.
import ./afternoon { Afternoon }
import ./room { Room }
import ./things { Spell, Thing, spells_for }

pub const tie = Spell.turn(:shoe, true)
pub const untie = Spell.turn(:shoe, false)
pub const fill = Spell.turn(:cup, true)
pub const drain = Spell.turn(:cup, false)
pub const open_box = Spell.turn(:box, true)
pub const shut_box = Spell.turn(:box, false)
pub const shoe_in = Spell.put_in(:shoe, :box)
pub const shoe_out = Spell.take_out(:shoe, :box)

pub fn afternoon_of(spells: [Spell]) -> Afternoon {
  var afternoon = Afternoon(Room())
  for spell in spells { afternoon.add(spell) }
  afternoon
}

// The shoe ends up tied and shut in the box. The cup has nothing to do with either.
pub fn shoe_and_cup() -> Afternoon { afternoon_of([tie, open_box, fill, shoe_in, shut_box]) }

// This searches outward from both ends, and knows nothing of how spells depend on each other.
pub fn fewest_spells(from: Room, to: Room, things: [Thing]) -> Int {
  spells = things.flat_map(thing => spells_for(thing, things))
  var near = Set.of([from]), far = Set.of([to]), steps = 0
  loop {
    var grown = Set<Room>()
    for room in near {
      if far.has(room) { return steps }
      for spell in spells { grown.add(room.after(spell)) }
    }

    near = replace(edit far, grown)
    steps += 1
  }
}
