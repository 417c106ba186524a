// Compares an attempt with the afternoon, step by step. This explains a verdict, and has no say in
// it.
import ./afternoon { Afternoon, cancelled_by, reaches_its_rooms }
import ./proofs/routes { backward, destination, is_direct, never_comes_full_circle }
import ./proofs/threads {
  can_go_first, goes_on, have_same_threads, stays_direct, strikes_out, thread,
}
import ./room { Obstacle, Room }
import ./things { Spell, Thing }
import ./timeline { Timeline }

part proofs/review

// What came of one spell in the plan. A stray worked but undid nothing of the apprentice's, and a
// detour is a stray that was taken back, or the spell that took it back.
pub type Fate = undid | blocked(obstacle: Obstacle) | stray | detour

// A spell of the plan, and its position there.
pub data Cast { at: Int, spell: Spell, fate: Fate }

// A spell that the afternoon called for, and the player's try at it if they remembered it. A try
// that undid nothing is excused if it was in order, and came after a mess that could be to blame.
pub data Step { spell: Spell, cast: Cast?, is_excused: Bool = false }

// A try that works can still undo nothing. Either a new mess was in its way, or the order was
// wrong.
pub table Mark | label: Str {
  undone       | "undone"
  blocked      | "blocked"
  mistimed     | "out of turn"
  spoiled      | "spoiled"
  missing      | "missing"
}

pub fn Step.mark(self) -> Mark {
  claim (result == :missing) == (@cast is none)
  claim (result == :undone) == (@cast?.fate == :undid)
  claim (result == :blocked) == (@cast?.fate is some(:blocked(_)))

  cast = @cast else return :missing
  match cast.fate {
    :undid => :undone
    :blocked(_) => :blocked
    :stray | :detour => if @is_excused { :spoiled } else { :mistimed }
  }
}

// Whether this step had yet to have its turn, when a try that has to wait for it was cast.
fn Step.holds_up(self, later: Cast) -> Bool {
  has_had_its_turn =
    @cast is some(cast) and cast.at < later.at and (cast.fate == :undid or @is_excused)
  @spell.depends_on(later.spell) and not has_had_its_turn
}

pub data Review {
  // These are in an order that wins, which begins with the ones that the player got right.
  steps: List<Step>,
  // The rest of the plan, which the afternoon didn't call for.
  extras: List<Cast>,
}

pub fn Review.count(self, mark: Mark) -> Int { @steps.count(step => step.mark() == mark) }

// The steps' spells, from the top.
pub fn Review.solution(self) -> List<Spell> { @steps.map(step => step.spell) }

// The things that the steps touch, in the order that they come up.
pub fn Review.threads(self) -> List<Thing> {
  claim every thing: Thing {
    result.count_of(thing) == if thread(@solution(), thing).is_empty() { 0 } else { 1 }
  }

  Thing.all
    .filter(thing => @steps.any(step => step.spell.touches(thing)))
    .sorted_by(thing => @steps.find_where(step => step.spell.touches(thing)) else 0)
}

// Whether a step above this position has to come before one at or below it, on account of `thing`.
pub fn Review.binds(self, thing: Thing, at: Int) -> Bool {
  claim result == any above in 0..at {
    any below in at..@steps.size {
      @steps[above].spell.touches(thing) and @steps[below].spell.touches(thing)
    }
  }

  @steps[..at].any(step => step.spell.touches(thing))
    and @steps[at..].any(step => step.spell.touches(thing))
}

pub fn review(afternoon: Afternoon, attempt: Timeline) -> Review {
  proved require attempt.start() == afternoon.dusk()
  claim never panics

  // It finds fault exactly when the plan loses.
  claim is_faultless(result) == (attempt.end() == afternoon.noon())

  // Its steps are the opposites of the apprentice's, with each thread in the order that undoes it.
  claim result.steps.size == afternoon.spells().size
  claim have_same_threads(result.solution(), backward(afternoon.spells()))

  // A win with no spell to spare is drawn as the player wrote it. So with the two claims above, no
  // win is shorter than the afternoon, and one that's as short keeps to the threads.
  claim if attempt.end() == afternoon.noon() and attempt.spells.size <= afternoon.spells().size {
    result.solution() == attempt.spells
  }

  // Each spell of the plan is shown exactly once, under its own number, and with the obstacle that
  // it really met.
  claim every at in 0..attempt.spells.size { times_shown(result.steps, result.extras, at) == 1 }
  claim every cast in result.extras { is_true_to(cast, attempt) and cast.fate != :undid }
  claim every step in result.steps {
    if step.cast is some(cast) { is_true_to(cast, attempt) and cast.spell == step.spell }
  }

  // A step is only called missing if the plan has no try at it to spare.
  claim every step in result.steps {
    if step.cast is none {
      every cast in result.extras { cast.spell != step.spell }
    }
  }

  // A step is called spoiled if one of the other steps had worked before it, and every step above
  // it on a thread had had its turn. Otherwise it's called out of turn.
  claim is_fair_about_order(result.steps, result.extras)

  tangle = untangle(afternoon, attempt)
  proof is_clear_at_noon(tangle)
  proof wastes_nothing(tangle.casts, attempt)
  var found = tangle.lay_out()
  found.excuse()
  found
}

// This waits for the whole layout, since only then is it known which spells are the other steps.
fn Review.excuse(edit self) {
  proved require every cast in @extras { cast.fate != :undid }
  proved require every step in @steps {
    if step.cast is some(cast) { cast.spell == step.spell }
  }

  claim is_fair_about_order(@steps, @extras)

  for at in 0..@steps.size {
    invariant is_fair_about_order(@steps[..at], @extras)

    @steps[at].is_excused = @steps[at].cast is some(cast)
      and @extras.any(other => other.at < cast.at and other.fate is :stray | :detour)
      and not @steps[..at].any(above => above.holds_up(cast))
  }
}

// How many spells each room of the attempt is from noon.
pub fn distances(afternoon: Afternoon, attempt: Timeline) -> List<Int> {
  proved require attempt.start() == afternoon.dusk()
  claim never panics
  claim result.size == attempt.rooms.size and result[0] == afternoon.spells().size

  // So the clock only shows noon when the room is as it was at noon.
  claim every at, distance in result {
    distance >= 0 and (distance == 0) == (attempt.rooms[at] == afternoon.noon())
  }

  // A spell that works moves it by one, and a blocked one doesn't move it.
  claim every at, spell in attempt.spells {
    (result[at + 1] - result[at]).abs() == if attempt.rooms[at].allows(spell) { 1 } else { 0 }
  }

  var tangle = Tangle(afternoon)
  var found: List<Int> = [tangle.spells.size]
  for at, spell in attempt.spells {
    invariant tangle.room == attempt.rooms[at] and identical(tangle.afternoon, afternoon)
    invariant found.size == at + 1 and found[at] == tangle.spells.size

    tangle.apply(spell, attempt.obstacle(at))
    proof is_clear_at_noon(tangle)
    found.push(tangle.spells.size)
  }

  found
}

// The spells that stand between the room and noon: what's left of the afternoon, and then the
// player's strays. `strays` has the positions of those in `casts`.
type Tangle {
  spells: List<Spell>,
  strays: List<Int> = [],
  casts: List<Cast> = [],
  afternoon: ProofOnly<Afternoon>,
  room: ProofOnly<Room>,
}
  claim @strays.size <= @spells.size
  // The spells lead from noon to the room that the plan has reached, and none takes another back.
  claim is_direct(@spells) and destination(@afternoon.noon(), @spells) == @room
  // What's been undone, and then what's left to undo, is always the whole afternoon's undoing.
  claim undone(@casts).size + @spells.size - @strays.size == @afternoon.spells().size
  claim every thing: Thing {
    thread(undone(@casts), thing) + thread(backward(@spells[..@spells.size - @strays.size]), thing)
      == thread(backward(@afternoon.spells()), thing)
  }
  claim every at, cast in @casts { cast.at == at and (cast.fate != :stray or @strays.has(at)) }
  claim every i, at in @strays {
    0 <= at < @casts.size and @casts[at].spell == @spells[@spells.size - @strays.size + i]
  }
  claim every cast in @casts {
    if cast.fate == :detour {
      any other in @casts {
        other.fate == :detour and other.spell == cast.spell.opposite()
      }
    }
  }
  claim every at in @strays { 0 <= at < @casts.size and @casts[at].fate == :stray }
  claim every later in 0..@strays.size {
    every earlier in 0..later { @strays[earlier] < @strays[later] }
  }

fn Tangle.new(afternoon: Afternoon) -> Tangle {
  proof reaches_its_rooms(afternoon.timeline, afternoon.spells().size)
  Tangle {
    spells: afternoon.spells(),
    afternoon: proof_only(afternoon),
    room: proof_only(afternoon.dusk()),
  }
}

fn untangle(afternoon: Afternoon, attempt: Timeline) -> Tangle {
  proved require attempt.start() == afternoon.dusk()
  claim identical(result.afternoon, afternoon) and result.room == attempt.end()
  claim result.casts.size == attempt.spells.size
  claim every cast in result.casts { is_true_to(cast, attempt) }

  var tangle = Tangle(afternoon)
  for at, spell in attempt.spells {
    invariant tangle.casts.size == at and tangle.room == attempt.rooms[at]
    invariant identical(tangle.afternoon, afternoon)
    invariant every i in 0..at { was_cast(tangle.casts[i], attempt) }

    tangle.apply(spell, attempt.obstacle(at))
  }

  tangle
}

// The steps that were undone come first. Each of the rest is matched with the first try at it.
fn Tangle.lay_out(self) -> Review {
  claim is_faultless(result) == @spells.is_empty()
  claim result.solution() == undone(@casts) + backward(@spells[..@afternoon_left()])
  claim every at in 0..@casts.size { times_shown(result.steps, result.extras, at) == 1 }
  claim every cast in result.extras { @casts.has(cast) and cast.fate != :undid }
  claim every step in result.steps {
    if step.cast is some(cast) {
      @casts.has(cast) and cast.spell == step.spell
    } else {
      every cast in result.extras { cast.spell != step.spell }
    }
  }

  var steps =
    @casts.filter(cast => cast.fate == :undid).map(cast => Step { spell: cast.spell, cast })
  var extras = @casts.filter(cast => cast.fate != :undid)
  prove every at in 0..@casts.size { times_shown(steps, extras, at) == 1 } by {
    shows_once(@casts, at)
  }

  proof lists_its_strays(self)
  for done, left in reverse @spells[..@afternoon_left()] {
    invariant steps.map(step => step.spell)
      == undone(@casts) + backward(@spells[done..@afternoon_left()])
    invariant (every step in steps { step.mark() == :undone }) == (done == @afternoon_left())
    invariant if done == @afternoon_left() { extras == @casts.filter(cast => cast.fate != :undid) }
    invariant every at in 0..@casts.size { times_shown(steps, extras, at) == 1 }

    spell = left.opposite()
    if extras.find_where(cast => cast.spell == spell) is some(at) {
      steps.push(Step { spell, cast: extras.remove(at) })
    } else {
      steps.push(Step { spell, cast: none })
    }
  }

  Review { steps, extras }
}

fn Tangle.afternoon_left(self) -> Int { @spells.size - @strays.size }

fn Tangle.apply(edit self, spell: Spell, obstacle: Obstacle?) {
  proved require obstacle == @room.obstacle(spell)
  claim @room == (old @room).after(spell) and identical(@afternoon, old @afternoon)
  claim (@spells.size - old @spells.size).abs() == if obstacle is none { 1 } else { 0 }
  claim every at, cast in old @casts {
    @casts[at] == cast or (cast.fate == :stray and @casts[at] == Cast { ..cast, fate: :detour })
  }

  at = @casts.size
  spec room = @room
  @room = proof_only(@room.after(spell))
  if obstacle is some(found) {
    @casts.push(Cast { at, spell, fate: :blocked(found) })
    return
  }

  cancelled = cancelled_by(spell, @spells) else {
    proof goes_on(@afternoon.noon(), @spells, spell)
    @spells.push(spell)
    @strays.push(at)
    @casts.push(Cast { at, spell, fate: :stray })
    return
  }

  proof strikes_out(@afternoon.noon(), @spells, room, spell, cancelled)
  proof stays_direct(@spells, cancelled)
  spec left = @spells[..@spells.size - @strays.size]
  spec casts = @casts
  among_strays = cancelled - (@spells.size - @strays.size)
  _ = @spells.remove(cancelled)
  if among_strays < 0 {
    prove @spells[..@spells.size - @strays.size] == left.without(cancelled)
    prove every thing: Thing {
      thread(backward(left), thing)
        == thread([spell], thing) + thread(backward(left.without(cancelled)), thing)
    } by {
      can_go_first(left, spell, cancelled, thing)
    }

    @casts.push(Cast { at, spell, fate: :undid })
  } else {
    stray = @strays.remove(among_strays)
    @casts[stray].fate = :detour
    prove @spells[..@spells.size - @strays.size] == left
    prove undone(@casts) == undone(casts)
    @casts.push(Cast { at, spell, fate: :detour })
  }
}

// The rest of this file says what the claims above mean.

spec fn is_faultless(found: Review) -> Bool {
  (every step in found.steps { step.mark() == :undone })
    and every cast in found.extras { cast.fate != :stray }
}

spec fn is_fair_about_order(steps: [Step], extras: [Cast]) -> Bool {
  every at, step in steps {
    is_in_turn = follows_a_mess(step, extras) and not jumps_the_queue(step, steps[..at])
    match step.mark() {
      :spoiled => is_in_turn
      :mistimed => not is_in_turn
      :blocked => step.is_excused == is_in_turn
      :undone | :missing => true
    }
  }
}

spec fn follows_a_mess(step: Step, extras: [Cast]) -> Bool {
  any other in extras {
    other.fate is not :blocked(_) and step.cast is some(cast) and other.at < cast.at
  }
}

spec fn jumps_the_queue(step: Step, above: [Step]) -> Bool {
  any other in above {
    other.spell.depends_on(step.spell)
      and (other.mark() is :missing | :mistimed
        or (other.mark() == :blocked and not other.is_excused)
        or (other.cast is some(first) and step.cast is some(second) and first.at >= second.at))
  }
}

// A spell is only said to have been canceled out if its opposite was cast too, and worked.
spec fn is_true_to(cast: Cast, attempt: Timeline) -> Bool {
  was_cast(cast, attempt)
    and if cast.fate == :detour {
      any other in 0..attempt.spells.size {
        attempt.spells[other] == cast.spell.opposite()
          and attempt.rooms[other].allows(attempt.spells[other])
      }
    }
}

spec fn was_cast(cast: Cast, attempt: Timeline) -> Bool {
  0 <= cast.at < attempt.spells.size and cast.spell == attempt.spells[cast.at] and match cast.fate {
    :blocked(obstacle) => attempt.rooms[cast.at].obstacle(cast.spell) == obstacle
    else => attempt.rooms[cast.at].allows(cast.spell)
  }
}

spec fn times_shown(steps: [Step], extras: [Cast], at: Int) -> Int {
  steps.count(step => step.cast?.at == at) + extras.count(cast => cast.at == at)
}
