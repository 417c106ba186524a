// The state of the room, and what a spell does to it.
import ./things { Spell, Thing }

pub data State { is_on: Bool = false, holder: Thing? = none }

// What's in the way of a spell.
pub type Obstacle =
  | inside(thing: Thing, holder: Thing)
  | already(thing: Thing, is_on: Bool)
  | shut(container: Thing)
  | occupied(container: Thing, occupant: Thing)
  | left_on(thing: Thing)
  | too_big(thing: Thing, container: Thing)
  | not_there(thing: Thing, container: Thing)

pub type Room { states: [State; 9] }
  // Whatever is put away fits its container, and isn't a full cup, a lit candle or the like.
  claim every thing: Thing {
    if @states[Int(thing)].holder is some(holder) {
      thing.fits_in(holder) and (thing.packs_while_on or not @states[Int(thing)].is_on)
    }
  }
  // No container holds two things.
  claim every a: Thing {
    every b: Thing {
      a == b or @states[Int(a)].holder is none or @states[Int(a)].holder != @states[Int(b)].holder
    }
  }

// A room in which everything is off, and nothing is put away.
pub fn Room.new() -> Room { Room { states: [State {}; 9] } }

// Returns none unless things could have been put away like this.
pub fn Room.of(states: [State; 9]) -> Room? {
  claim every room: Room {
    if (every thing: Thing { room.state(thing) == states[Int(thing)] }) { result == room }
  }

  is_sound = Thing.all.all(thing => {
    state = states[Int(thing)]
    holder = state.holder else return true
    thing.fits_in(holder)
      and (thing.packs_while_on or not state.is_on)
      and Thing.all.all(other => other == thing or states[Int(other)].holder != holder)
  })

  if is_sound { Room { states } } else { none }
}

// The room as the first screen has it, which is also where a maker begins.
pub fn practice_room() -> Room {
  Room().after(:turn(:box, true)).after(:turn(:cup, true)).after(:turn(:umbrella, true))
}

pub fn Room.state(self, thing: Thing) -> State { @states[Int(thing)] }

pub fn Room.is_on(self, thing: Thing) -> Bool { @state(thing).is_on }

pub fn Room.holder(self, thing: Thing) -> Thing? { @state(thing).holder }

pub fn Room.occupant(self, container: Thing) -> Thing? {
  Thing.all.first_where(thing => @holder(thing) == container)
}

// A container is shut whenever it's put away, so only the nearest lid matters.
pub fn Room.is_in_sight(self, thing: Thing) -> Bool {
  claim result == if @holder(thing) is some(holder) { @is_on(holder) and @holder(holder) is none }

  holder = @holder(thing) else return true
  @is_on(holder)
}

// Returns none if the spell can be cast.
pub fn Room.obstacle(self, spell: Spell) -> Obstacle? {
  claim (result is none) == is_legal(self, spell)
  claim if result is some(obstacle) { is_in_the_way(self, spell, obstacle) }

  match spell {
    :turn(thing, is_on) => @obstacle_to_turning(thing, is_on)
    :put_in(thing, container) => @obstacle_to_putting(thing, container)
    :take_out(thing, container) => @obstacle_to_taking(thing, container)
  }
}

fn Room.obstacle_to_turning(self, thing: Thing, is_on: Bool) -> Obstacle? {
  if @holder(thing) is some(holder) { return :inside(thing, holder) }
  if @is_on(thing) == is_on { return :already(thing, is_on) }
  none
}

fn Room.obstacle_to_putting(self, thing: Thing, container: Thing) -> Obstacle? {
  if not thing.fits_in(container) { return :too_big(thing, container) }
  if @holder(thing) is some(holder) { return :inside(thing, holder) }
  if @obstacle_to_reaching(container) is some(obstacle) { return obstacle }
  if @occupant(container) is some(occupant) { return :occupied(container, occupant) }
  if @is_on(thing) and not thing.packs_while_on { return :left_on(thing) }
  none
}

fn Room.obstacle_to_taking(self, thing: Thing, container: Thing) -> Obstacle? {
  if @holder(thing) != container { return :not_there(thing, container) }
  @obstacle_to_reaching(container)
}

fn Room.obstacle_to_reaching(self, container: Thing) -> Obstacle? {
  if @holder(container) is some(holder) { return :inside(container, holder) }
  if not @is_on(container) { return :shut(container) }
  none
}

pub fn Room.allows(self, spell: Spell) -> Bool { @obstacle(spell) is none }

// The room as it is once this spell has been tried.
pub fn Room.after(self, spell: Spell) -> Room {
  // An impossible spell changes nothing.
  claim if not is_legal(self, spell) { result == self }

  // Any other does what it says, and nothing else.
  claim if is_legal(self, spell) { result.state(spell.subject()) == promised(self, spell) }
  claim every thing: Thing {
    thing == spell.subject() or result.state(thing) == @state(thing)
  }

  if not @allows(spell) { return self }
  var states = @states
  match spell {
    :turn(thing, is_on) => states[Int(thing)].is_on = is_on
    :put_in(thing, container) => states[Int(thing)].holder = container
    :take_out(thing, _) => states[Int(thing)].holder = none
  }

  Room { states }
}

// The rest of this file states the rules a second time, for the prover to hold the code to.

spec fn is_legal(room: Room, spell: Spell) -> Bool {
  match spell {
    :turn(thing, is_on) => room.state(thing) == State { is_on: not is_on, holder: none }
    :put_in(thing, container) => thing.size < container.size
      and room.holder(thing) is none
      and (thing.packs_while_on or not room.is_on(thing))
      and room.state(container) == State { is_on: true, holder: none }
      and every other: Thing { room.holder(other) != container }
    :take_out(thing, container) => room.holder(thing) == container
      and room.state(container) == State { is_on: true, holder: none }
  }
}

spec fn promised(room: Room, spell: Spell) -> State {
  match spell {
    :turn(_, is_on) => State { is_on, holder: none }
    :put_in(thing, container) => State { is_on: room.is_on(thing), holder: container }
    :take_out(thing, _) => State { is_on: room.is_on(thing), holder: none }
  }
}

// Whether the obstacle is true of the room, and is a reason for this spell to fail.
spec fn is_in_the_way(room: Room, spell: Spell, obstacle: Obstacle) -> Bool {
  match obstacle {
    :inside(thing, holder) =>
      room.holder(thing) == holder and spell.touches(thing) and spell != :take_out(thing, holder)
    :already(thing, is_on) => room.is_on(thing) == is_on and spell == :turn(thing, is_on)
    :shut(container) => not room.is_on(container) and spell.container() == container
    :occupied(container, occupant) =>
      room.holder(occupant) == container and spell == :put_in(spell.subject(), container)
    :left_on(thing) => room.is_on(thing)
      and not thing.packs_while_on
      and spell is :put_in(_, _)
      and spell.subject() == thing
    :too_big(thing, container) =>
      thing.size >= container.size and spell == :put_in(thing, container)
    :not_there(thing, container) =>
      room.holder(thing) != container and spell == :take_out(thing, container)
  }
}

// Every spell that can be cast changes the room, and its opposite changes it back exactly.
pub proof fn is_reversible(room: Room, spell: Spell) {
  require room.allows(spell)
  claim room.after(spell) != room
  claim room.after(spell).allows(spell.opposite())
  claim room.after(spell).after(spell.opposite()) == room
}

pub proof fn only_the_opposite_reverses(room: Room, first: Spell, second: Spell) {
  require room.allows(first) and second != first.opposite()
  claim room.after(first).after(second) != room
}

// Spells that touch different things can go in either order.
pub proof fn independent_spells_commute(room: Room, a: Spell, b: Spell) {
  require not a.depends_on(b)
  claim room.after(a).allows(b) == room.allows(b)
  claim room.after(a).after(b) == room.after(b).after(a)

  prove room.after(a).allows(b) == room.allows(b)
  prove room.after(b).allows(a) == room.allows(a)
  prove every thing: Thing {
    room.after(a).after(b).state(thing) == room.after(b).after(a).state(thing)
  }
}

// Spells that touch the same thing can't: if they work in one order, they're blocked in the other.
pub proof fn dependent_spells_keep_their_order(room: Room, first: Spell, second: Spell) {
  require first.depends_on(second) and room.allows(first) and room.after(first).allows(second)
  claim not (room.allows(second) and room.after(second).allows(first))
}
