// An afternoon that a player is making: first its noon, and then its spells.
import ./afternoon { Afternoon, cancelled_by, reaches_its_rooms }
import ./proofs/routes { begins_direct, begins_unblocked, destination, is_direct, takes_back }
import ./proofs/threads { can_wait, is_free_to_wait, stays_direct }
import ./room { Obstacle, Room }
import ./things { Spell, Thing, spells_for }

// Why a change to the list is refused. `at` is the first listed spell that would go wrong, or none
// if it's a new spell that would. The change isn't made, so the positions are in the list as it
// still stands.
pub type Refusal = blocked(at: Int?, obstacle: Obstacle) | takes_back(at: Int?, earlier: Int)

pub type Draft { pub readonly afternoon: Afternoon, pub readonly is_arranging: Bool = true }
  // Nothing is recorded until the clock has started.
  claim if @is_arranging { @afternoon.timeline.spells.is_empty() }

pub fn Draft.new(room: Room) -> Draft {
  claim result.is_arranging and result.room() == room

  Draft { afternoon: Afternoon(room) }
}

pub fn Draft.room(self) -> Room { @afternoon.dusk() }

pub fn Draft.spells(self) -> [Spell] { @afternoon.spells() }

pub fn Draft.start_clock(edit self) {
  claim not @is_arranging and identical(@afternoon, old @afternoon)
  claim if old @is_arranging { @afternoon.noon() == old @room() }

  @is_arranging = false
}

// Goes back to arranging, unless there are spells that depend on this noon.
pub fn Draft.change_noon(edit self) {
  claim @is_arranging == @spells().is_empty() and identical(@afternoon, old @afternoon)

  if @spells().is_empty() { @is_arranging = true }
}

// Returns none if the spell can come next.
fn Draft.refusal(self, spell: Spell) -> Refusal? {
  claim (result is none) == can_come_next(self, spell)
  claim (result is some(:blocked(_, _))) == not @room().allows(spell)
  claim match result {
    some(:blocked(at, obstacle)) => at is none and @room().obstacle(spell) == obstacle
    some(:takes_back(at, earlier)) => at is none and takes_back(spell, @spells(), earlier)
    none => true
  }

  if @room().obstacle(spell) is some(obstacle) { return :blocked(none, obstacle) }
  :takes_back(none, try cancelled_by(spell, @spells()))
}

// Casts the spell, or else says why it's refused.
pub fn Draft.choose(edit self, spell: Spell) -> Refusal? {
  claim result == (old self).refusal(spell) and @is_arranging == old @is_arranging
  claim if result is none {
    @room() == (old @room()).after(spell)
  } else {
    identical(self, old self)
  }

  claim if result is none and not @is_arranging {
    @spells() == old @spells() + [spell] and @afternoon.noon() == old @afternoon.noon()
  }

  if @refusal(spell) is some(refusal) { return refusal }
  if @is_arranging { @afternoon = Afternoon(@room().after(spell)) } else { @afternoon.add(spell) }
  none
}

// Removes the last spell, if there is one.
pub fn Draft.rub_out(edit self) {
  spec kept = max(old @spells().size - 1, 0)
  claim @spells() == (old @spells())[..kept] and @room() == (old @afternoon).timeline.rooms[kept]
  claim @afternoon.noon() == old @afternoon.noon() and @is_arranging == old @is_arranging

  if not @spells().is_empty() { @afternoon.remove_last() }
}

// Takes the listed spells in a new order, or with some struck out, provided that they could have
// been chosen like that from noon.
pub fn Draft.revise(edit self, spells: [Spell]) -> Refusal? {
  proved require every spell in spells { @spells().has(spell) }
  spec noon = old @afternoon.noon()
  claim never panics
  claim @afternoon.noon() == noon and @is_arranging == old @is_arranging
  claim (result is none) == is_fair(noon, spells)
  claim if result is some(refusal) {
    identical(self, old self)
      and any at in 0..spells.size { is_first_fault(self, spells, at, refusal) }
  } else {
    @spells() == spells and @room() == destination(noon, spells)
  }

  var revised = Draft { afternoon: Afternoon(@afternoon.noon()), is_arranging: false }
  for done, spell in spells {
    invariant revised.afternoon.noon() == noon and not revised.is_arranging
    invariant revised.spells() == spells[..done]

    proof reaches_its_rooms(revised.afternoon.timeline, done)
    proof begins_direct(spells, done + 1)
    proof begins_unblocked(noon, spells, done + 1)
    refusal = revised.choose(spell) else continue
    return match refusal {
      :blocked(_, obstacle) => :blocked(@position(spell), obstacle)
      :takes_back(_, earlier) => :takes_back(@position(spell), @position(spells[earlier]))
    }
  }

  @afternoon = revised.afternoon
  none
}

// No spell is ever listed twice, so a spell has just one position.
fn Draft.position(self, spell: Spell) -> Int {
  @spells().find(spell) else panic("the spell is listed")
}

pub fn Draft.has_mischief_left(self) -> Bool {
  claim result == any spell: Spell { can_come_next(self, spell) }

  Thing.all.any(thing => spells_for(thing, Thing.all).any(spell => @refusal(spell) is none))
}

// A maker is never stuck with a spell whose things no later spell touches.
pub proof fn can_strike_out(draft: Draft, at: Int) {
  require is_free_to_wait(draft.spells(), at)
  claim is_fair(draft.afternoon.noon(), draft.spells().without(at))

  reaches_its_rooms(draft.afternoon.timeline, draft.spells().size)
  can_wait(draft.afternoon.noon(), draft.spells(), at)
  stays_direct(draft.spells(), at)
}

spec fn can_come_next(draft: Draft, spell: Spell) -> Bool {
  draft.room().allows(spell)
    and every at in 0..draft.spells().size { not takes_back(spell, draft.spells(), at) }
}

// Whether every spell works, and none takes back another.
spec fn is_fair(noon: Room, spells: [Spell]) -> Bool {
  destination(noon, spells) is not none and is_direct(spells)
}

// Whether all is well with `spells` until `at`, and the refusal is true of the spell that's there.
spec fn is_first_fault(draft: Draft, spells: [Spell], at: Int, refusal: Refusal) -> Bool {
  room = destination(draft.afternoon.noon(), spells[..at]) else return false
  is_direct(spells[..at]) and match refusal {
    :blocked(none, _) | :takes_back(none, _) => false
    :blocked(some(listed), obstacle) =>
      draft.spells().get(listed) == spells[at] and room.obstacle(spells[at]) == obstacle
    :takes_back(some(listed), earlier) => draft.spells().get(listed) == spells[at]
      and any other in 0..at {
        draft.spells().get(earlier) == spells[other] and takes_back(spells[at], spells[..at], other)
      }
  }
}
