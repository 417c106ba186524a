// Makes up an afternoon. The type Afternoon keeps it fair, so this only has to make it interesting.
import random { Rng }
import ./afternoon { Afternoon }
import ./room { Room }
import ./things { Spell, Thing, is_possible, spells_for }
import ./week { Day }

// The same day and seed always give the same afternoon, so that a link can name one.
pub fn generate(day: Day, seed: u32) -> Afternoon {
  claim result.spells().size == day.spell_count

  // Pip keeps to the day's things, so the day's spellbook has every spell that it takes to win.
  claim every spell in result.spells() { is_in_the_book(spell.opposite(), day.things()) }

  things = day.things()
  spells = things.flat_map(thing => spells_for(thing, things))
  prove every spell in spells { is_in_the_book(spell.opposite(), things) }
  var rng = random.stream(seed, Int(day))
  loop {
    var afternoon = Afternoon(lived_in_room(spells, edit rng))
    for _ in 0..day.spell_count {
      invariant every spell in afternoon.spells() { spells.has(spell) }

      spell = next_spell(afternoon, spells, edit rng) else break
      afternoon.add(spell)
    }

    if afternoon.spells().size == day.spell_count and is_interesting(afternoon.spells()) {
      return afternoon
    }
  }
}

// Noon is different every time. If it weren't, the room at dusk would give the answer away.
fn lived_in_room(spells: [Spell], edit rng: Rng) -> Room {
  var room = Room()
  for _ in 0..4 * spells.size { room = room.after(spells[rng.below(spells.size)]) }
  room
}

// Returns none if the apprentice has run out of things to do.
fn next_spell(afternoon: Afternoon, spells: [Spell], edit rng: Rng) -> Spell? {
  choices = spells.filter(spell => afternoon.accepts(spell))
  weights = choices.map(spell => appeal(spell, afternoon.spells()))
  choices[try rng.weighted(weights)]
}

// The apprentice likes to carry on with whatever is at hand, and above all to shut things away.
fn appeal(spell: Spell, so_far: [Spell]) -> F64 {
  follows_on = so_far.any(earlier => earlier.depends_on(spell))
  match spell {
    :turn(thing, is_on) if thing.is_container() and not is_on => if follows_on { 6.0 } else { 0.3 }
    :turn(_, _) => if follows_on { 3.0 } else { 1.5 }
    :put_in(_, _) => if follows_on { 3.0 } else { 0.4 }
    :take_out(_, _) => 2.0
  }
}

// Some steps have to depend on their order, and some mustn't.
fn is_interesting(spells: [Spell]) -> Bool {
  var has_chain = false, has_choice = false
  for i in 1..spells.size {
    has_chain = has_chain or spells[..i].any(earlier => earlier.depends_on(spells[i]))
    has_choice = has_choice or not spells[i - 1].depends_on(spells[i])
  }

  has_chain and has_choice
}

spec fn is_in_the_book(spell: Spell, things: [Thing]) -> Bool {
  things.has(spell.subject()) and is_possible(spell, things)
}
