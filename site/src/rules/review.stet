// Compares an attempt with the afternoon, step by step. This explains a verdict, and has no say in
// it.
import ./afternoon { Afternoon, cancelled_by }
import ./room { Obstacle }
import ./things { Spell, Thing }
import ./timeline { Timeline }

// What came of one spell in the plan. A stray worked but undid nothing of the apprentice's, and a
// detour is a stray that was taken back, or the spell that took it back.
pub type Fate = undid | blocked(obstacle: Obstacle) | stray | detour

// A spell of the plan, and its position there.
pub data Cast { at: Int, spell: Spell, fate: Fate }

// A spell that the afternoon called for, and the player's try at it if they remembered it.
pub data Step { spell: Spell, cast: Cast? }

pub table Mark | label: Str {
  undone       | "undone"
  blocked      | "blocked"
  mistimed     | "out of turn"
  missing      | "missing"
}

pub fn Step.mark(self) -> Mark {
  cast = @cast else return :missing
  match cast.fate {
    :undid => :undone
    :blocked(_) => :blocked
    :stray | :detour => :mistimed
  }
}

pub data Review {
  // These are in an order that wins, which begins with the ones that the player got right.
  steps: List<Step>,
  // The rest of the plan, which the afternoon didn't call for.
  extras: List<Cast>,
}

pub fn Review.count(self, mark: Mark) -> Int { @steps.count(step => step.mark() == mark) }

// The things that the steps touch, in the order that they come up.
pub fn Review.threads(self) -> List<Thing> {
  Thing.all
    .filter(thing => @steps.any(step => step.spell.touches(thing)))
    .sorted_by(thing => @steps.find_where(step => step.spell.touches(thing)) else 0)
}

// Whether a step above this position has to come before one at or below it, on account of `thing`.
pub fn Review.binds(self, thing: Thing, at: Int) -> Bool {
  @steps[..at].any(step => step.spell.touches(thing))
    and @steps[at..].any(step => step.spell.touches(thing))
}

pub fn review(afternoon: Afternoon, attempt: Timeline) -> Review {
  // Each spell of the plan is shown exactly once, under its own number, and with the obstacle that
  // it really met.
  claim every at in 0..attempt.spells.size { times_shown(result.steps, result.extras, at) == 1 }
  claim every cast in result.extras { is_true_to(cast, attempt) and cast.fate != :undid }
  claim every step in result.steps {
    if step.cast is some(cast) { is_true_to(cast, attempt) and cast.spell == step.spell }
  }

  // A step is only called missing if the plan has no try at it to spare.
  claim every step in result.steps {
    if step.cast is none {
      every cast in result.extras { cast.spell != step.spell }
    }
  }

  var tangle = Tangle { spells: afternoon.spells() }
  for at, spell in attempt.spells {
    invariant tangle.casts.size == at
    invariant every cast in tangle.casts { is_true_to(cast, attempt) }

    tangle.apply(spell, attempt.obstacle(at))
  }

  var steps =
    tangle.casts.filter(cast => cast.fate == :undid).map(cast => Step { spell: cast.spell, cast })
  var extras = tangle.casts.filter(cast => cast.fate != :undid)
  prove every at in 0..attempt.spells.size { times_shown(steps, extras, at) == 1 } by {
    shows_once(tangle.casts, at)
  }

  for left in reverse tangle.spells[..tangle.afternoon_left()] {
    invariant every at in 0..attempt.spells.size { times_shown(steps, extras, at) == 1 }

    spell = left.opposite()
    tried = extras.find_where(cast => cast.spell == spell)
    steps.push(Step { spell, cast: if tried is some(at) { extras.remove(at) } else { none } })
  }

  Review { steps, extras }
}

// How many spells each room of the attempt is from noon.
pub fn distances(afternoon: Afternoon, attempt: Timeline) -> List<Int> {
  var tangle = Tangle { spells: afternoon.spells() }
  var found: List<Int> = [tangle.spells.size]
  for at, spell in attempt.spells {
    tangle.apply(spell, attempt.obstacle(at))
    found.push(tangle.spells.size)
  }

  found
}

// The spells that stand between the room and noon: what's left of the afternoon, and then the
// player's strays. `strays` has the positions of those in `casts`.
type Tangle { spells: List<Spell>, strays: List<Int> = [], casts: List<Cast> = [] }
  claim @strays.size <= @spells.size
  claim every at, cast in @casts { cast.at == at }
  claim every at in @strays { 0 <= at < @casts.size and @casts[at].fate == :stray }
  claim every later in 0..@strays.size {
    every earlier in 0..later { @strays[earlier] < @strays[later] }
  }

fn Tangle.afternoon_left(self) -> Int { @spells.size - @strays.size }

fn Tangle.apply(edit self, spell: Spell, obstacle: Obstacle?) {
  at = @casts.size
  if obstacle is some(found) {
    @casts.push(Cast { at, spell, fate: :blocked(found) })
    return
  }

  cancelled = cancelled_by(spell, @spells) else {
    @spells.push(spell)
    @strays.push(at)
    @casts.push(Cast { at, spell, fate: :stray })
    return
  }

  among_strays = cancelled - @afternoon_left()
  _ = @spells.remove(cancelled)
  if among_strays < 0 {
    @casts.push(Cast { at, spell, fate: :undid })
  } else {
    stray = @strays.remove(among_strays)
    @casts[stray].fate = :detour
    @casts.push(Cast { at, spell, fate: :detour })
  }
}

// The rest of this file says what the claims above mean.

spec fn is_true_to(cast: Cast, attempt: Timeline) -> Bool {
  0 <= cast.at < attempt.spells.size and cast.spell == attempt.spells[cast.at] and match cast.fate {
    :blocked(obstacle) => attempt.rooms[cast.at].obstacle(cast.spell) == obstacle
    else => attempt.rooms[cast.at].allows(cast.spell)
  }
}

spec fn times_shown(steps: [Step], extras: [Cast], at: Int) -> Int {
  steps.count(step => step.cast?.at == at) + extras.count(cast => cast.at == at)
}

proof fn shows_once(casts: [Cast], at: Int) {
  require every i, cast in casts { cast.at == i }
  claim times_shown(
    casts.filter(cast => cast.fate == :undid).map(cast => Step { spell: cast.spell, cast }),
    casts.filter(cast => cast.fate != :undid),
    at,
  ) == if 0 <= at < casts.size { 1 } else { 0 }

  if casts.size > 0 { shows_once(casts[..casts.size - 1], at) }
}
