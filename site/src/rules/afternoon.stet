// What the apprentice did, and whether a plan undoes it.
import ./proofs/routes {
  backward, begins_direct, destination, goes_back, is_direct, never_comes_full_circle,
  never_repeats, runs_out_of_mischief, takes_back,
}
import ./proofs/threads { have_same_threads, only_threads_matter }
import ./room { Room, is_reversible, only_the_opposite_reverses }
import ./things { Spell, Thing }
import ./timeline { Timeline, play }

pub type Afternoon { pub readonly timeline: Timeline }
  // Every spell worked, and so can be reversed.
  claim every i in 0..@timeline.spells.size { @timeline.rooms[i].allows(@timeline.spells[i]) }
  // None cancels the one before it.
  claim every i in 1..@timeline.spells.size {
    @timeline.spells[i] != @timeline.spells[i - 1].opposite()
  }
  // Nor does any take back an earlier one, with only other things touched in between.
  claim is_direct(@timeline.spells)
  // The room never comes back to how it was at noon, so there's always something to undo.
  claim every i in 1..@timeline.rooms.size { @timeline.rooms[i] != @timeline.rooms[0] }

pub fn Afternoon.new(noon: Room) -> Afternoon { Afternoon { timeline: Timeline(noon) } }

// Returns none if a spell is blocked, or takes back an earlier one.
pub fn Afternoon.of(noon: Room, spells: [Spell]) -> Afternoon? {
  claim if result is some(made) { made.noon() == noon and made.spells() == spells }
  claim every made: Afternoon {
    if made.noon() == noon and made.spells() == spells { result == made }
  }

  var afternoon = Afternoon(noon)
  for at, spell in spells {
    invariant afternoon.noon() == noon and afternoon.spells() == spells[..at]
    invariant every made: Afternoon {
      if made.noon() == noon and made.spells() == spells {
        afternoon.timeline.rooms == made.timeline.rooms[..at + 1]
      }
    }

    proof begins_direct(spells, at + 1)
    if not afternoon.accepts(spell) { return none }
    afternoon.add(spell)
  }

  afternoon
}

pub fn Afternoon.spells(self) -> [Spell] { @timeline.spells }

pub fn Afternoon.noon(self) -> Room { @timeline.start() }

pub fn Afternoon.dusk(self) -> Room { @timeline.end() }

// A spell may come next if it works, and isn't a way of taking back an earlier one.
pub fn Afternoon.accepts(self, spell: Spell) -> Bool {
  @dusk().allows(spell) and cancelled_by(spell, @spells()) is none
}

pub fn Afternoon.add(edit self, spell: Spell) {
  proved require @accepts(spell)

  proof stays_away_from_noon(self, spell)
  @timeline.add(spell)
}

pub fn Afternoon.remove_last(edit self) {
  proved require not @spells().is_empty()

  @timeline.remove_last()
}

// The position of the earlier spell that this one takes back. That's its opposite, provided that no
// spell since has touched the same things.
pub fn cancelled_by(spell: Spell, earlier: [Spell]) -> Int? {
  claim if result is some(at) { takes_back(spell, earlier, at) }
  claim if result is none {
    every at in 0..earlier.size { not takes_back(spell, earlier, at) }
  }

  at = try earlier.find_last_where(other => other.depends_on(spell))
  if earlier[at].opposite() == spell { at } else { none }
}

// One of the ways to win: the opposite of each spell, last first.
pub fn Afternoon.undoing(self) -> List<Spell> {
  claim result == backward(@spells())

  @spells().reversed().map(spell => spell.opposite())
}

// Acts out a plan, starting from the room as the apprentice left it.
pub fn Afternoon.attempt(self, plan: [Spell]) -> Timeline { play(@dusk(), plan) }

// Only the room is judged, so any order that restores it wins.
pub fn Afternoon.is_undone_by(self, plan: [Spell]) -> Bool { @attempt(plan).end() == @noon() }

// The room after these spells, said as plainly as it can be.
spec fn outcome(room: Room, spells: [Spell]) -> Room {
  last = spells.last() else return room
  outcome(room, spells[..spells.size - 1]).after(last)
}

// A plan wins exactly when it leaves every thing as it was at noon.
pub proof fn only_the_room_is_judged(afternoon: Afternoon, plan: [Spell]) {
  claim afternoon.is_undone_by(plan) == every thing: Thing {
    outcome(afternoon.dusk(), plan).state(thing) == afternoon.noon().state(thing)
  }

  follows_its_spells(afternoon.attempt(plan), plan.size)
}

proof fn follows_its_spells(timeline: Timeline, count: Int) {
  require 0 <= count <= timeline.spells.size
  claim timeline.rooms[count] == outcome(timeline.start(), timeline.spells[..count])

  if count > 0 { follows_its_spells(timeline, count - 1) }
}

// A spell that takes nothing back can't lead to noon, so `accepts` has no need to check.
pub proof fn stays_away_from_noon(afternoon: Afternoon, spell: Spell) {
  require afternoon.dusk().allows(spell)
  require every at in 0..afternoon.spells().size { not takes_back(spell, afternoon.spells(), at) }
  claim afternoon.dusk().after(spell) != afternoon.noon()

  reaches_its_rooms(afternoon.timeline, afternoon.spells().size)
  never_comes_full_circle(afternoon.noon(), afternoon.spells() + [spell])
}

// Nothing sets a limit on an afternoon's length, but the room only has so much to do.
pub proof fn has_18_spells_at_most(afternoon: Afternoon) {
  claim afternoon.spells().size <= 18

  reaches_its_rooms(afternoon.timeline, afternoon.spells().size)
  runs_out_of_mischief(afternoon.noon(), afternoon.spells(), afternoon.dusk())
}

// The maker's list knows its rows by their spells, so striking out or moving one never takes
// another with it.
pub proof fn has_no_spell_twice(afternoon: Afternoon) {
  claim afternoon.spells().all_distinct(spell => spell)

  reaches_its_rooms(afternoon.timeline, afternoon.spells().size)
  never_repeats(afternoon.noon(), afternoon.spells(), afternoon.dusk())
}

// However it's spelled, no spell puts the room back to how it was before the last one.
pub proof fn never_goes_straight_back(afternoon: Afternoon, at: Int) {
  require 2 <= at <= afternoon.spells().size
  claim afternoon.timeline.rooms[at] != afternoon.timeline.rooms[at - 2]

  spec rooms = afternoon.timeline.rooms
  only_the_opposite_reverses(rooms[at - 2], afternoon.spells()[at - 2], afternoon.spells()[at - 1])
}

// Every afternoon can be won with no spell blocked, and none is won by doing nothing.
pub proof fn can_be_won(afternoon: Afternoon) {
  claim afternoon.is_undone_by(afternoon.undoing())
  claim if afternoon.attempt(afternoon.undoing()) returns attempt {
    every i in 0..attempt.spells.size { attempt.obstacle(i) is none }
  }

  claim afternoon.spells().is_empty() or not afternoon.is_undone_by([])

  retraces(afternoon, afternoon.attempt(afternoon.undoing()), afternoon.spells().size)
}

proof fn retraces(afternoon: Afternoon, attempt: Timeline, count: Int) {
  spec size = afternoon.spells().size

  require attempt.start() == afternoon.dusk() and attempt.spells == afternoon.undoing()
  require 0 <= count <= size

  claim attempt.rooms[count] == afternoon.timeline.rooms[size - count]
  claim every i in 0..count { attempt.obstacle(i) is none }

  if count > 0 {
    retraces(afternoon, attempt, count - 1)
    is_reversible(afternoon.timeline.rooms[size - count], afternoon.spells()[size - count])
  }
}

// Any order of those opposites wins too, with no spell blocked, if it keeps to each thing's thread.
pub proof fn keeping_to_the_threads_wins(afternoon: Afternoon, plan: [Spell]) {
  require have_same_threads(plan, backward(afternoon.spells()))
  claim destination(afternoon.dusk(), plan) == afternoon.noon()
  claim afternoon.is_undone_by(plan)

  goes_back(afternoon.noon(), afternoon.spells(), afternoon.dusk())
  only_threads_matter(afternoon.dusk(), plan, backward(afternoon.spells()))
  reaches_its_rooms(afternoon.attempt(plan), plan.size)
}

// A timeline agrees with `destination`, for as long as no spell is blocked.
pub proof fn reaches_its_rooms(timeline: Timeline, count: Int) {
  require 0 <= count <= timeline.spells.size

  spec all_worked = every i in 0..count { timeline.rooms[i].allows(timeline.spells[i]) }
  claim destination(timeline.start(), timeline.spells[..count])
    == if all_worked { some(timeline.rooms[count]) } else { none }

  if count > 0 { reaches_its_rooms(timeline, count - 1) }
}
