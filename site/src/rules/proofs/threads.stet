// When the order of spells matters, for the proofs of the diagram. None of it runs.
import ../room { Room, independent_spells_commute, is_reversible }
import ../things { Spell, Thing }
import ./routes { backward, destination, is_direct, takes_back }

// The spells that touch this thing, in order.
pub spec fn thread(spells: [Spell], thing: Thing) -> [Spell] {
  spells.filter(spell => spell.touches(thing))
}

pub spec fn have_same_threads(a: [Spell], b: [Spell]) -> Bool {
  every thing: Thing { thread(a, thing) == thread(b, thing) }
}

// Two orders that agree on every thread lead to the same room, or else both are blocked.
pub proof fn only_threads_matter(start: Room, a: [Spell], b: [Spell]) {
  require have_same_threads(a, b)
  claim a.size == b.size and destination(start, a) == destination(start, b)

  // The last spell of `a` can wait until the end of `b` too, and then both are one shorter.
  if a.last() is some(last) {
    spec earlier = a[..a.size - 1]
    prove every thing: Thing {
      if last.touches(thing) { thread(b, thing).last() == last }
    } by {
      grows_by_last(a, thing)
    }

    ends_its_threads(b, last)
    if b.find_last_where(other => other.depends_on(last)) is some(at) {
      prove b[at] == last and is_free_to_wait(b, at)
      can_wait(start, b, at)
      prove have_same_threads(earlier, b.without(at)) by {
        prove every thing: Thing { thread(earlier, thing) == thread(b.without(at), thing) } by {
          waits_off_thread(b, at, thing)
        }
      }

      only_threads_matter(start, earlier, b.without(at))
    }
  } else if b.last() is some(last) {
    grows_by_last(b, last.subject())
  }
}

// Whether no later spell depends on the one at `at`.
pub spec fn is_free_to_wait(spells: [Spell], at: Int) -> Bool {
  0 <= at < spells.size
    and every later in at + 1..spells.size { not spells[later].depends_on(spells[at]) }
}

// Such a spell can be left until the end.
pub proof fn can_wait(start: Room, spells: [Spell], at: Int) {
  require is_free_to_wait(spells, at)
  claim destination(start, spells) == destination(start, spells.without(at) + [spells[at]])

  spec last = spells[spells.size - 1]
  spec earlier = spells[..spells.size - 1]
  if at < spells.size - 1 {
    can_wait(start, earlier, at)
    goes_on(start, earlier.without(at), spells[at])
    if destination(start, earlier.without(at)) is some(room) {
      independent_spells_commute(room, last, spells[at])
      independent_spells_commute(room, spells[at], last)
    }
  }
}

pub proof fn goes_on(start: Room, spells: [Spell], spell: Spell) {
  claim destination(start, spells + [spell])
    == if destination(start, spells) is some(room) and room.allows(spell) {
      some(room.after(spell))
    } else {
      none
    }
}

proof fn grows_by_last(spells: [Spell], thing: Thing) {
  require spells.size > 0

  spec last = spells[spells.size - 1]
  claim thread(spells, thing) == thread(spells[..spells.size - 1], thing) + thread([last], thing)
}

proof fn waits_off_thread(spells: [Spell], at: Int, thing: Thing) {
  require is_free_to_wait(spells, at)
  claim thread(spells, thing) == thread(spells.without(at), thing) + thread([spells[at]], thing)

  if at < spells.size - 1 { waits_off_thread(spells[..spells.size - 1], at, thing) }
}

// A spell that's last on each of its threads has nothing after it that depends on it.
proof fn ends_its_threads(spells: [Spell], spell: Spell) {
  require every thing: Thing {
    if spell.touches(thing) { thread(spells, thing).last() == spell }
  }

  claim any at in 0..spells.size { spells[at] == spell and is_free_to_wait(spells, at) }

  spec last = spells[spells.size - 1]
  spec earlier = spells[..spells.size - 1]
  if not last.depends_on(spell) { ends_its_threads(earlier, spell) }
}

// Taking a spell back is the same as never having cast it.
pub proof fn strikes_out(start: Room, spells: [Spell], end: Room, spell: Spell, at: Int) {
  require destination(start, spells) == end and takes_back(spell, spells, at)
  claim destination(start, spells.without(at)) == end.after(spell)

  can_wait(start, spells, at)
  if destination(start, spells.without(at)) is some(room) { is_reversible(room, spells[at]) }
}

// Striking such a spell out leaves no new pair to cancel, since it stood between none.
pub proof fn stays_direct(spells: [Spell], at: Int) {
  require is_direct(spells) and is_free_to_wait(spells, at)
  claim is_direct(spells.without(at))

  spec earlier = spells[..spells.size - 1]
  if at < spells.size - 1 { stays_direct(earlier, at) }
}

// A spell that takes another back can go first in the way home, and no thread changes.
pub proof fn can_go_first(spells: [Spell], spell: Spell, at: Int, thing: Thing) {
  require takes_back(spell, spells, at)
  claim thread(backward(spells), thing)
    == thread([spell], thing) + thread(backward(spells.without(at)), thing)

  spec last = spells[spells.size - 1]
  spec earlier = spells[..spells.size - 1]
  if at == spells.size - 1 {
    prove spells.without(at) == earlier
  } else {
    can_go_first(earlier, spell, at, thing)
    prove spells.without(at) == earlier.without(at) + [last]
    prove backward(spells.without(at)) == [last.opposite()] + backward(earlier.without(at))
  }
}
