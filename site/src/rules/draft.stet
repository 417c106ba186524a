// An afternoon that a player is making: first its noon, and then its spells.
import ./afternoon { Afternoon, cancelled_by, stays_away_from_noon }
import ./proofs/routes { takes_back }
import ./room { Obstacle, Room }
import ./things { Spell, Thing, spells_for }

// `at` is the position of the listed spell that would be taken back.
pub type Refusal = impossible | takes_back(at: Int)

// The first spell that a change to the list would spoil. The change isn't made, so its positions
// are in the list as it still stands.
pub type Snag = blocked(at: Int, obstacle: Obstacle) | takes_back(at: Int, earlier: Int)

pub type Draft { pub readonly afternoon: Afternoon, pub readonly is_arranging: Bool = true }
  // Nothing is recorded until the clock has started.
  claim if @is_arranging { @afternoon.timeline.spells.is_empty() }

pub fn Draft.new(room: Room) -> Draft {
  claim result.is_arranging and result.room() == room

  Draft { afternoon: Afternoon(room) }
}

pub fn Draft.room(self) -> Room { @afternoon.dusk() }

pub fn Draft.spells(self) -> [Spell] { @afternoon.spells() }

pub fn Draft.start_clock(edit self) {
  claim not @is_arranging and identical(@afternoon, old @afternoon)
  claim if old @is_arranging { @afternoon.noon() == old @room() }

  @is_arranging = false
}

// Goes back to arranging, unless there are spells that depend on this noon.
pub fn Draft.change_noon(edit self) {
  claim @is_arranging == @spells().is_empty() and identical(@afternoon, old @afternoon)

  if @spells().is_empty() { @is_arranging = true }
}

// Returns none if the spell can come next.
fn Draft.refusal(self, spell: Spell) -> Refusal? {
  claim (result is none) == can_come_next(self, spell)
  claim (result == :impossible) == not @room().allows(spell)
  claim if result is some(:takes_back(at)) { takes_back(spell, @spells(), at) }

  if not @room().allows(spell) { return :impossible }
  :takes_back(try cancelled_by(spell, @spells()))
}

// Casts the spell, or else says why it's refused.
pub fn Draft.choose(edit self, spell: Spell) -> Refusal? {
  claim result == (old self).refusal(spell) and @is_arranging == old @is_arranging
  claim if result is none {
    @room() == (old @room()).after(spell)
  } else {
    identical(self, old self)
  }

  claim if result is none and not @is_arranging {
    @spells() == old @spells() + [spell] and @afternoon.noon() == old @afternoon.noon()
  }

  if @refusal(spell) is some(refusal) { return refusal }
  proof stays_away_from_noon(@afternoon, spell)
  if @is_arranging { @afternoon = Afternoon(@room().after(spell)) } else { @afternoon.add(spell) }
  none
}

// Removes the last spell, if there is one.
pub fn Draft.rub_out(edit self) {
  spec kept = max(old @spells().size - 1, 0)
  claim @spells() == (old @spells())[..kept] and @room() == (old @afternoon).timeline.rooms[kept]
  claim @afternoon.noon() == old @afternoon.noon() and @is_arranging == old @is_arranging

  if not @spells().is_empty() { @afternoon.remove_last() }
}

// Takes the listed spells in a new order, or with some struck out, provided that they could have
// been chosen like that from noon.
pub fn Draft.revise(edit self, spells: [Spell]) -> Snag? {
  proved require every spell in spells { @spells().has(spell) }

  var revised = Draft { afternoon: Afternoon(@afternoon.noon()), is_arranging: false }
  for spell in spells {
    refusal = revised.choose(spell) else continue
    return match refusal {
      :impossible =>
        :blocked(@position(spell), revised.room().obstacle(spell) else panic("it's impossible"))
      :takes_back(at) => :takes_back(@position(spell), @position(spells[at]))
    }
  }

  @afternoon = revised.afternoon
  none
}

// No spell is ever listed twice, so a spell has just one position.
pub fn Draft.position(self, spell: Spell) -> Int {
  @spells().find(spell) else panic("the spell is listed")
}

pub fn Draft.has_mischief_left(self) -> Bool {
  claim result == any spell: Spell { can_come_next(self, spell) }

  Thing.all.any(thing => spells_for(thing, Thing.all).any(spell => @refusal(spell) is none))
}

spec fn can_come_next(draft: Draft, spell: Spell) -> Bool {
  draft.room().allows(spell)
    and every at in 0..draft.spells().size { not takes_back(spell, draft.spells(), at) }
}
