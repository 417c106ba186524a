// Follows a plan spell by spell, and keeps track of what's left to undo. The diagram and the clock
// both go by this.
import ./afternoon { Afternoon, cancelled_by, reaches_its_rooms }
import ./proofs/routes { backward, destination, is_direct, never_comes_full_circle }
import ./proofs/threads { can_go_first, goes_on, stays_direct, strikes_out, thread }
import ./room { Obstacle, Room }
import ./things { Spell, Thing }
import ./timeline { Timeline }

part proofs/tangle

// What came of one spell in the plan. A stray worked but undid nothing of the apprentice's, and a
// detour is a stray that was taken back, or the spell that took it back.
pub type Fate = undid | blocked(obstacle: Obstacle) | stray | detour

// A spell of the plan, and its position there.
pub data Cast { at: Int, spell: Spell, fate: Fate }

// The spells that stand between the room and noon: what's left of the afternoon, and then the
// player's strays. `strays` has the positions of those in `casts`.
pub type Tangle {
  pub readonly spells: List<Spell>,
  pub readonly strays: List<Int> = [],
  pub readonly casts: List<Cast> = [],
  pub readonly afternoon: ProofOnly<Afternoon>,
  pub readonly room: ProofOnly<Room>,
}
  claim @strays.size <= @spells.size
  // The spells lead from noon to the room that the plan has reached, and none takes another back.
  claim is_direct(@spells) and destination(@afternoon.noon(), @spells) == @room
  // What's been undone, and then what's left to undo, is always the whole afternoon's undoing.
  claim undone(@casts).size + @spells.size - @strays.size == @afternoon.spells().size
  claim every thing: Thing {
    thread(undone(@casts), thing) + thread(backward(@spells[..@spells.size - @strays.size]), thing)
      == thread(backward(@afternoon.spells()), thing)
  }
  claim every at, cast in @casts { cast.at == at and (cast.fate != :stray or @strays.has(at)) }
  claim every i, at in @strays {
    0 <= at < @casts.size and @casts[at].spell == @spells[@spells.size - @strays.size + i]
  }
  claim every cast in @casts {
    if cast.fate == :detour {
      any other in @casts {
        other.fate == :detour and other.spell == cast.spell.opposite()
      }
    }
  }
  claim every at in @strays { 0 <= at < @casts.size and @casts[at].fate == :stray }
  claim every later in 0..@strays.size {
    every earlier in 0..later { @strays[earlier] < @strays[later] }
  }

pub fn Tangle.new(afternoon: Afternoon) -> Tangle {
  proof reaches_its_rooms(afternoon.timeline, afternoon.spells().size)
  Tangle {
    spells: afternoon.spells(),
    afternoon: proof_only(afternoon),
    room: proof_only(afternoon.dusk()),
  }
}

pub fn untangle(afternoon: Afternoon, attempt: Timeline) -> Tangle {
  proved require attempt.start() == afternoon.dusk()
  claim identical(result.afternoon, afternoon) and result.room == attempt.end()
  claim result.casts.size == attempt.spells.size
  claim every cast in result.casts { is_true_to(cast, attempt) }

  var tangle = Tangle(afternoon)
  for at, spell in attempt.spells {
    invariant tangle.casts.size == at and tangle.room == attempt.rooms[at]
    invariant identical(tangle.afternoon, afternoon)
    invariant every i in 0..at { was_cast(tangle.casts[i], attempt) }

    tangle.apply(spell, attempt.obstacle(at))
  }

  tangle
}

// How many of the apprentice's spells are left. They come before the strays in `spells`.
pub fn Tangle.afternoon_left(self) -> Int { @spells.size - @strays.size }

pub fn Tangle.apply(edit self, spell: Spell, obstacle: Obstacle?) {
  proved require obstacle == @room.obstacle(spell)
  claim @room == (old @room).after(spell) and identical(@afternoon, old @afternoon)
  claim (@spells.size - old @spells.size).abs() == if obstacle is none { 1 } else { 0 }
  claim every at, cast in old @casts {
    @casts[at] == cast or (cast.fate == :stray and @casts[at] == Cast { ..cast, fate: :detour })
  }

  at = @casts.size
  first_stray = @afternoon_left()
  spec room = @room
  @room = proof_only(@room.after(spell))
  if obstacle is some(found) {
    @casts.push(Cast { at, spell, fate: :blocked(found) })
    return
  }

  cancelled = cancelled_by(spell, @spells) else {
    proof goes_on(@afternoon.noon(), @spells, spell)
    @spells.push(spell)
    @strays.push(at)
    @casts.push(Cast { at, spell, fate: :stray })
    return
  }

  proof strikes_out(@afternoon.noon(), @spells, room, spell, cancelled)
  proof stays_direct(@spells, cancelled)
  spec left = @spells[..first_stray]
  spec casts = @casts
  among_strays = cancelled - first_stray
  _ = @spells.remove(cancelled)
  if among_strays < 0 {
    prove @spells[..first_stray - 1] == left.without(cancelled)
    prove every thing: Thing {
      thread(backward(left), thing)
        == thread([spell], thing) + thread(backward(left.without(cancelled)), thing)
    } by {
      can_go_first(left, spell, cancelled, thing)
    }

    @casts.push(Cast { at, spell, fate: :undid })
  } else {
    stray = @strays.remove(among_strays)
    @casts[stray].fate = :detour
    prove @spells[..first_stray] == left
    prove undone(@casts) == undone(casts)
    @casts.push(Cast { at, spell, fate: :detour })
  }
}

// The rest of this file says what the claims above mean.

// The spells that undid one of the apprentice's.
pub spec fn undone(casts: [Cast]) -> [Spell] {
  casts.filter(cast => cast.fate == :undid).map(cast => cast.spell)
}

// A spell is only said to have been canceled out if its opposite was cast too, and worked.
pub spec fn is_true_to(cast: Cast, attempt: Timeline) -> Bool {
  was_cast(cast, attempt)
    and if cast.fate == :detour {
      any other in 0..attempt.spells.size {
        attempt.spells[other] == cast.spell.opposite()
          and attempt.rooms[other].allows(attempt.spells[other])
      }
    }
}

spec fn was_cast(cast: Cast, attempt: Timeline) -> Bool {
  0 <= cast.at < attempt.spells.size and cast.spell == attempt.spells[cast.at] and match cast.fate {
    :blocked(obstacle) => attempt.rooms[cast.at].obstacle(cast.spell) == obstacle
    else => attempt.rooms[cast.at].allows(cast.spell)
  }
}
