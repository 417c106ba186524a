// Compares an attempt with the afternoon, step by step. This explains a verdict, and has no say in
// it.
import ./afternoon { Afternoon, cancelled_by }
import ./room { Obstacle }
import ./things { Spell, Thing }
import ./timeline { Timeline }

// What came of one spell in the plan. A stray worked but undid nothing of the apprentice's, and a
// detour is a stray that was taken back, or the spell that took it back.
pub type Fate = undid | blocked(obstacle: Obstacle) | stray | detour

// A spell of the plan, and its position there.
pub data Cast { at: Int, spell: Spell, fate: Fate }

// A spell that the afternoon called for, and the player's try at it if they remembered it.
pub data Step { spell: Spell, cast: Cast? }

pub table Mark | label: Str {
  undone       | "undone"
  blocked      | "blocked"
  mistimed     | "out of turn"
  missing      | "missing"
}

pub fn Step.mark(self) -> Mark {
  cast = @cast else return :missing
  match cast.fate {
    :undid => :undone
    :blocked(_) => :blocked
    :stray | :detour => :mistimed
  }
}

pub data Review {
  // These are in an order that wins, which begins with the ones that the player got right.
  steps: List<Step>,
  // The rest of the plan, which the afternoon didn't call for.
  extras: List<Cast>,
}

pub fn Review.count(self, mark: Mark) -> Int { @steps.count(step => step.mark() == mark) }

// The things that the steps touch, in the order that they come up.
pub fn Review.threads(self) -> List<Thing> {
  Thing.all
    .filter(thing => @steps.any(step => step.spell.touches(thing)))
    .sorted_by(thing => @steps.find_where(step => step.spell.touches(thing)) else 0)
}

// Whether a step above this position has to come before one at or below it, on account of `thing`.
pub fn Review.binds(self, thing: Thing, at: Int) -> Bool {
  @steps[..at].any(step => step.spell.touches(thing))
    and @steps[at..].any(step => step.spell.touches(thing))
}

pub fn review(afternoon: Afternoon, attempt: Timeline) -> Review {
  var tangle = Tangle { spells: afternoon.spells() }
  for at, spell in attempt.spells { tangle.apply(spell, attempt.obstacle(at)) }

  var steps =
    tangle.casts.filter(cast => cast.fate == :undid).map(cast => Step { spell: cast.spell, cast })
  var extras = tangle.casts.filter(cast => cast.fate != :undid)
  for left in reverse tangle.spells[..tangle.afternoon_left()] {
    spell = left.opposite()
    tried = extras.find_where(cast => cast.spell == spell)
    steps.push(Step { spell, cast: if tried is some(at) { extras.remove(at) } else { none } })
  }

  Review { steps, extras }
}

// How many spells each room of the attempt is from noon.
pub fn distances(afternoon: Afternoon, attempt: Timeline) -> List<Int> {
  var tangle = Tangle { spells: afternoon.spells() }
  var found: List<Int> = [tangle.spells.size]
  for at, spell in attempt.spells {
    tangle.apply(spell, attempt.obstacle(at))
    found.push(tangle.spells.size)
  }

  found
}

// The spells that stand between the room and noon: what's left of the afternoon, and then the
// player's strays. `strays` has the positions of those in `casts`.
type Tangle { spells: List<Spell>, strays: List<Int> = [], casts: List<Cast> = [] }

fn Tangle.afternoon_left(self) -> Int { @spells.size - @strays.size }

fn Tangle.apply(edit self, spell: Spell, obstacle: Obstacle?) {
  fate: Fate = if obstacle is some(found) { :blocked(found) } else { @work(spell) }
  @casts.push(Cast { at: @casts.size, spell, fate })
}

fn Tangle.work(edit self, spell: Spell) -> Fate {
  cancelled = cancelled_by(spell, @spells) else {
    @spells.push(spell)
    @strays.push(@casts.size)
    return :stray
  }

  among_strays = cancelled - @afternoon_left()
  _ = @spells.remove(cancelled)
  if among_strays < 0 { return :undid }
  stray = @strays.remove(among_strays)
  @casts[stray].fate = :detour
  :detour
}
