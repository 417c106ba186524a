// Spells and afternoons that are written by hand, and a slow search, for other tests to share.
import random
import ./afternoon { Afternoon }
import ./draft { Draft }
import ./room { Room, practice_room }
import ./things { Spell, Thing, spells_for }

pub const tie = Spell.turn(:shoe, true)
pub const untie = Spell.turn(:shoe, false)
pub const wind = Spell.turn(:wool, true)
pub const unwind = Spell.turn(:wool, false)
pub const fill = Spell.turn(:cup, true)
pub const drain = Spell.turn(:cup, false)
pub const light = Spell.turn(:candle, true)
pub const snuff = Spell.turn(:candle, false)
pub const wake = Spell.turn(:cat, true)
pub const open_box = Spell.turn(:box, true)
pub const shut_box = Spell.turn(:box, false)
pub const shoe_in = Spell.put_in(:shoe, :box)
pub const shoe_out = Spell.take_out(:shoe, :box)
pub const wool_in = Spell.put_in(:wool, :box)
pub const candle_in = Spell.put_in(:candle, :box)

pub fn afternoon_of(spells: [Spell]) -> Afternoon {
  var afternoon = Afternoon(Room())
  for spell in spells { afternoon.add(spell) }
  afternoon
}

// The shoe ends up tied and shut in the box. The cup has nothing to do with either.
pub fn shoe_and_cup() -> Afternoon { afternoon_of([tie, open_box, fill, shoe_in, shut_box]) }

// What a maker chooses before starting the clock, and after.
pub data Recipe { arranging: List<Spell> = [], spells: List<Spell> }

pub const boxed_shoe = Recipe { spells: [tie, shoe_in, shut_box, light] }

pub const packed_wool = Recipe {
  spells: [:turn(:basket, true), :put_in(:wool, :basket), :turn(:basket, false)],
}

pub const hidden_cat = Recipe {
  arranging: [light, light.opposite(), :put_in(:cat, :box), shut_box],
  spells: [open_box, :take_out(:cat, :box), :turn(:cat, true)],
}

// From the practice room, this leaves no mischief to do.
pub const nested_box = Recipe {
  spells: [
    tie, wind, drain, light, :turn(:umbrella, false), wake, shut_box,
    :turn(:basket, true), :put_in(:box, :basket), :turn(:basket, false),
    :turn(:trunk, true), :put_in(:basket, :trunk), :turn(:trunk, false),
  ],
}

// The umbrella is unpacked from all three containers, and the cup is packed in its place.
pub const all_the_mischief = Recipe {
  arranging: [
    :turn(:umbrella, false), :put_in(:umbrella, :box), shut_box,
    :turn(:basket, true), :put_in(:box, :basket), :turn(:basket, false),
    :turn(:trunk, true), :put_in(:basket, :trunk), :turn(:trunk, false),
  ],
  spells: [
    :turn(:trunk, true),
    :take_out(:basket, :trunk),
    :turn(:basket, true),
    :take_out(:box, :basket),
    open_box,
    :take_out(:umbrella, :box),
    :turn(:umbrella, true),
    drain,
    :put_in(:cup, :box),
    shut_box,
    :put_in(:box, :basket),
    :turn(:basket, false),
    :put_in(:basket, :trunk),
    :turn(:trunk, false),
    tie,
    :turn(:wool, true),
    light,
    :turn(:cat, true),
  ],
}

// These were worked out by hand, from the layout at the top of code.stet.
pub const boxed_shoe_code = "0400101010000631301169"
pub const hidden_cat_code = "03001012000655121229"
pub const mischief_code = "18001020460877664422667780135161412103050701111086"

pub fn draft_of(recipe: Recipe) -> Draft {
  var draft = Draft(practice_room())
  for spell in recipe.arranging { expect draft.choose(spell) is none }
  draft.start_clock()
  for spell in recipe.spells { expect draft.choose(spell) is none }
  draft
}

pub const every_spell: List<Spell> = Thing.all.flat_map(thing => spells_for(thing, Thing.all))

// A maker arranges noon at random, and then casts spells at random until none is left.
pub fn finished_draft(seed: u32) -> Draft {
  var rng = random.new(seed), draft = Draft(practice_room())
  for _ in 0..300 { _ = draft.choose(every_spell[rng.below(every_spell.size)]) }
  draft.start_clock()
  while draft.has_mischief_left() { _ = draft.choose(every_spell[rng.below(every_spell.size)]) }
  draft
}

// This searches outward from both ends, and knows nothing of how spells depend on each other.
pub fn fewest_spells(from: Room, to: Room, things: [Thing]) -> Int {
  spells = things.flat_map(thing => spells_for(thing, things))
  var near = Set.of([from]), far = Set.of([to]), steps = 0
  loop {
    var grown = Set<Room>()
    for room in near {
      if far.has(room) { return steps }
      for spell in spells { grown.add(room.after(spell)) }
    }

    near = replace(edit far, grown)
    steps += 1
  }
}
