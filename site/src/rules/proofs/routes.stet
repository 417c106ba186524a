// Facts about strings of spells, for the proofs of the afternoon and the diagram. None of it runs.
import ../room { Room, is_reversible }
import ../things { Spell, Thing }

// Where these spells lead from `start`, or none if one of them is blocked.
pub spec fn destination(start: Room, spells: [Spell]) -> Room? {
  last = spells.last() else return start
  room = try destination(start, spells[..spells.size - 1])
  if room.allows(last) { room.after(last) } else { none }
}

// The opposites of these spells, last first.
pub spec fn backward(spells: [Spell]) -> [Spell] {
  claim result.size == spells.size
  claim every at in 0..spells.size { result[at] == spells[spells.size - 1 - at].opposite() }

  last = spells.last() else return []
  [last.opposite()] + backward(spells[..spells.size - 1])
}

pub proof fn goes_back(start: Room, spells: [Spell], end: Room) {
  require destination(start, spells) == end
  claim destination(end, backward(spells)) == start

  spec earlier = spells[..max(spells.size - 1, 0)]
  if spells.last() is some(last) and destination(start, earlier) is some(room) {
    goes_back(start, earlier, room)
    is_reversible(room, last)
    begins_with(end, last.opposite(), backward(earlier))
  }
}

proof fn begins_with(start: Room, first: Spell, rest: [Spell]) {
  require start.allows(first)
  claim destination(start, [first] + rest) == destination(start.after(first), rest)

  if rest.size > 0 { begins_with(start, first, rest[..rest.size - 1]) }
}

// Whether `spell` is the opposite of the one at `at`, and none since has touched the same things.
pub spec fn takes_back(spell: Spell, earlier: [Spell], at: Int) -> Bool {
  0 <= at < earlier.size
    and earlier[at].opposite() == spell
    and every since in at + 1..earlier.size { not earlier[since].depends_on(spell) }
}

// A route is direct if none of its spells takes back an earlier one.
pub spec fn is_direct(spells: [Spell]) -> Bool {
  last = spells.last() else return true
  earlier = spells[..spells.size - 1]
  is_direct(earlier) and every at in 0..earlier.size { not takes_back(last, earlier, at) }
}

pub proof fn begins_direct(spells: [Spell], count: Int) {
  require 0 <= count <= spells.size
  claim if is_direct(spells) { is_direct(spells[..count]) }

  if count < spells.size { begins_direct(spells[..spells.size - 1], count) }
}

pub proof fn begins_unblocked(start: Room, spells: [Spell], count: Int) {
  require 0 <= count <= spells.size
  claim if destination(start, spells) is not none {
    destination(start, spells[..count]) is not none
  }

  if count < spells.size { begins_unblocked(start, spells[..spells.size - 1], count) }
}

// A direct route never leads back to where it began. So the only way to restore a room is to take
// back each spell.
pub proof fn never_comes_full_circle(start: Room, spells: [Spell]) {
  require spells.size > 0 and is_direct(spells)
  claim destination(start, spells) != start

  if destination(start, spells) is some(end) {
    leaves_traces(start, spells, end)

    // The smallest thing that was touched isn't as it was.
    prove every thing: Thing {
      if is_smallest_touched(spells, thing) and latest(spells, thing) is not none {
        end.state(thing) != start.state(thing)
      }
    }

    has_smallest(spells, spells[spells.size - 1].subject())
  }
}

proof fn has_smallest(spells: [Spell], thing: Thing) {
  require latest(spells, thing) is not none
  claim any smallest: Thing {
    is_smallest_touched(spells, smallest) and latest(spells, smallest) is not none
  }
}

// The last spell that touched this thing.
spec fn latest(spells: [Spell], thing: Thing) -> Spell? {
  opaque
  last = spells.last() else return none
  if last.touches(thing) { last } else { latest(spells[..spells.size - 1], thing) }
}

spec fn is_smallest_touched(spells: [Spell], thing: Thing) -> Bool {
  every other: Thing {
    if other.fits_in(thing) { latest(spells, other) is none }
  }
}

// Once a container has been loaded, shut or put away, a direct route never reaches into it again.
spec fn is_done_with(spells: [Spell], container: Thing) -> Bool {
  latest(spells, container) is some(:turn(_, false) | :put_in(_, _))
}

// A thing is as its last spell left it.
spec fn is_as_left(spells: [Spell], end: Room, thing: Thing) -> Bool {
  spell = latest(spells, thing) else return true
  spell.touches(thing) and match spell {
    :turn(_, is_on) => end.holder(thing) is none and end.is_on(thing) == is_on
    :put_in(subject, container) => end.holder(subject) == container
      and latest(spells, subject) == spell
      and is_done_with(spells, container)
      and (thing == subject or (end.holder(thing) is none and end.is_on(thing)))
    :take_out(subject, container) => end.holder(thing) is none
      and subject.fits_in(container)
      and (thing == subject or end.is_on(thing))
      and (thing == subject or every other: Thing { end.holder(other) != container })
      and (latest(spells, container) == spell or is_done_with(spells, container))
  }
}

// How a thing that has never been loaded or unloaded differs from how it began.
spec fn has_strayed(start: Room, spells: [Spell], end: Room, thing: Thing) -> Bool {
  spell = latest(spells, thing) else return end.state(thing) == start.state(thing)
  match spell {
    :turn(_, _) => end.is_on(thing) != start.is_on(thing)
    :put_in(_, _) => end.state(thing) != start.state(thing)
    :take_out(_, container) =>
      start.holder(thing) == container and end.is_on(thing) == start.is_on(thing)
  }
}

// Both of those hold all along a direct route, since only taking a spell back could break them.
proof fn leaves_traces(start: Room, spells: [Spell], end: Room) {
  require is_direct(spells) and destination(start, spells) == end
  claim every thing: Thing { is_as_left(spells, end, thing) }
  claim every thing: Thing {
    if is_smallest_touched(spells, thing) { has_strayed(start, spells, end, thing) }
  }

  if spells.last() is some(spell) {
    spec earlier = spells[..spells.size - 1]
    if destination(start, earlier) is some(room) {
      leaves_traces(start, earlier, room)
      finds_what_is_taken_back(earlier, spell)
      prove every thing: Thing { is_as_left(spells, end, thing) } by {
        stays_as_left(earlier, room, spell, spells, end, thing)
      }

      prove every thing: Thing {
        if is_smallest_touched(spells, thing) { has_strayed(start, spells, end, thing) }
      } by {
        stays_strayed(start, earlier, room, spell, spells, end, thing)
      }
    }
  }
}

// Whether this spell is the opposite of the last one on each of its things.
spec fn undoes_latest(earlier: [Spell], spell: Spell) -> Bool {
  latest(earlier, spell.subject()) == spell.opposite()
    and if spell.container() is some(container) { latest(earlier, container) == spell.opposite() }
}

proof fn finds_what_is_taken_back(earlier: [Spell], spell: Spell) {
  claim if undoes_latest(earlier, spell) {
    any at in 0..earlier.size { takes_back(spell, earlier, at) }
  }

  if earlier.last() is some(last) and not last.depends_on(spell) {
    finds_what_is_taken_back(earlier[..earlier.size - 1], spell)
  }
}

// Whether `spells` and `end` are `earlier` and `room`, one spell further along a direct route.
spec fn is_next(earlier: [Spell], room: Room, spell: Spell, spells: [Spell], end: Room) -> Bool {
  room.allows(spell)
    and end == room.after(spell)
    and not undoes_latest(earlier, spell)
    and every thing: Thing {
      latest(spells, thing) == if spell.touches(thing) { spell } else { latest(earlier, thing) }
    }
}

proof fn stays_as_left(
  earlier: [Spell],
  room: Room,
  spell: Spell,
  spells: [Spell],
  end: Room,
  thing: Thing,
) {
  require is_next(earlier, room, spell, spells, end)
  require every other: Thing { is_as_left(earlier, room, other) }
  claim is_as_left(spells, end, thing)
}

proof fn stays_strayed(
  start: Room,
  earlier: [Spell],
  room: Room,
  spell: Spell,
  spells: [Spell],
  end: Room,
  thing: Thing,
) {
  require is_next(earlier, room, spell, spells, end)
  require every other: Thing { is_as_left(earlier, room, other) }
  require if is_smallest_touched(earlier, thing) { has_strayed(start, earlier, room, thing) }
  require is_smallest_touched(spells, thing)
  claim has_strayed(start, spells, end, thing)
}

// A direct route turns each small thing once at most. The most that it can do with a container is
// to open, unload, load and shut it. That makes 6 + 3 * 4 spells.
pub proof fn runs_out_of_mischief(start: Room, spells: [Spell], end: Room) {
  require is_direct(spells) and destination(start, spells) == end
  claim spells.size <= chances_gone(spells) <= 18

  spec earlier = spells[..max(spells.size - 1, 0)]
  if spells.last() is some(spell) and destination(start, earlier) is some(room) {
    runs_out_of_mischief(start, earlier, room)
    leaves_traces(start, earlier, room)
    finds_what_is_taken_back(earlier, spell)
    uses_a_chance(earlier, room, spell, spells, end)
  }
}

spec fn chances_gone(spells: [Spell]) -> Int {
  claim result <= 18

  Thing.all.sum(thing => chances_gone_for(spells, thing))
}

spec fn chances_gone_for(spells: [Spell], thing: Thing) -> Int {
  claim result <= if thing.is_container() { 4 } else { 1 }

  spell = latest(spells, thing) else return 0
  every_chance = if thing.is_container() { 4 } else { 1 }
  match spell {
    :take_out(subject, _) => if subject == thing { 0 } else { every_chance - 2 }
    :turn(_, is_on) => if is_on { 1 } else { every_chance }
    :put_in(subject, _) => if subject == thing { every_chance } else { every_chance - 1 }
  }
}

proof fn uses_a_chance(earlier: [Spell], room: Room, spell: Spell, spells: [Spell], end: Room) {
  require is_next(earlier, room, spell, spells, end)
  require every other: Thing { is_as_left(earlier, room, other) }
  claim chances_gone(spells) > chances_gone(earlier)

  spec used = spell.container() else spell.subject()
  prove chances_gone_for(spells, used) > chances_gone_for(earlier, used)
  prove every thing: Thing {
    chances_gone_for(spells, thing) >= chances_gone_for(earlier, thing)
  }
}

// Each spell uses up a chance that never comes again, so a direct route has no spell twice.
pub proof fn never_repeats(start: Room, spells: [Spell], end: Room) {
  require is_direct(spells) and destination(start, spells) == end
  claim spells.all_distinct(spell => spell)
  claim every spell in spells { is_spent(spells, spell) }

  spec earlier = spells[..max(spells.size - 1, 0)]
  if spells.last() is some(spell) and destination(start, earlier) is some(room) {
    never_repeats(start, earlier, room)
    leaves_traces(start, earlier, room)
    finds_what_is_taken_back(earlier, spell)
    spends_its_chance(earlier, room, spell, spells, end)
  }
}

// Whether the route has got at least as far with this spell's thing as the spell would take it.
spec fn is_spent(spells: [Spell], spell: Spell) -> Bool {
  used = spell.container() else spell.subject()
  chances_gone_for(spells, used) >= chances_gone_for([spell], used)
}

proof fn spends_its_chance(earlier: [Spell], room: Room, spell: Spell, spells: [Spell], end: Room) {
  require is_next(earlier, room, spell, spells, end)
  require every other: Thing { is_as_left(earlier, room, other) }
  claim is_spent(spells, spell) and not is_spent(earlier, spell)
  claim every thing: Thing {
    chances_gone_for(spells, thing) >= chances_gone_for(earlier, thing)
  }
}
