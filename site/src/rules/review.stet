// Compares an attempt with the afternoon, step by step. This explains a verdict, and has no say in
// it.
import ./afternoon { Afternoon }
import ./proofs/routes { backward }
import ./proofs/threads { have_same_threads, thread }
import ./tangle {
  Cast, Tangle, is_clear_at_noon, is_true_to, lists_its_strays, undone, untangle, wastes_nothing,
}
import ./things { Spell, Thing }
import ./timeline { Timeline }

part proofs/review

// A spell that the afternoon called for, and the player's try at it if they remembered it. A try
// that undid nothing is excused if it was in order, and came after a mess that could be to blame.
pub data Step { spell: Spell, cast: Cast?, is_excused: Bool = false }

// A try that works can still undo nothing. Either a new mess was in its way, or the order was
// wrong.
pub table Mark | label: Str {
  undone       | "undone"
  blocked      | "blocked"
  mistimed     | "out of turn"
  spoiled      | "spoiled"
  missing      | "missing"
}

pub fn Step.mark(self) -> Mark {
  claim (result == :missing) == (@cast is none)
  claim (result == :undone) == (@cast?.fate == :undid)
  claim (result == :blocked) == (@cast?.fate is some(:blocked(_)))

  cast = @cast else return :missing
  match cast.fate {
    :undid => :undone
    :blocked(_) => :blocked
    :stray | :detour => if @is_excused { :spoiled } else { :mistimed }
  }
}

// Whether this step had yet to have its turn, when a try that has to wait for it was cast.
fn Step.holds_up(self, later: Cast) -> Bool {
  has_had_its_turn =
    @cast is some(cast) and cast.at < later.at and (cast.fate == :undid or @is_excused)
  @spell.depends_on(later.spell) and not has_had_its_turn
}

pub data Review {
  // These are in an order that wins, which begins with the ones that the player got right.
  steps: List<Step>,
  // The rest of the plan, which the afternoon didn't call for.
  extras: List<Cast>,
}

pub fn Review.count(self, mark: Mark) -> Int { @steps.count(step => step.mark() == mark) }

// The steps' spells, from the top.
pub fn Review.solution(self) -> List<Spell> { @steps.map(step => step.spell) }

// The things that the steps touch, in the order that they come up.
pub fn Review.threads(self) -> List<Thing> {
  claim every thing: Thing {
    result.count_of(thing) == if thread(@solution(), thing).is_empty() { 0 } else { 1 }
  }

  Thing.all
    .filter(thing => @steps.any(step => step.spell.touches(thing)))
    .sorted_by(thing => @steps.find_where(step => step.spell.touches(thing)) else 0)
}

// Whether a step above this position has to come before one at or below it, on account of `thing`.
pub fn Review.binds(self, thing: Thing, at: Int) -> Bool {
  claim result == any above in 0..at {
    any below in at..@steps.size {
      @steps[above].spell.touches(thing) and @steps[below].spell.touches(thing)
    }
  }

  @steps[..at].any(step => step.spell.touches(thing))
    and @steps[at..].any(step => step.spell.touches(thing))
}

pub fn review(afternoon: Afternoon, attempt: Timeline) -> Review {
  proved require attempt.start() == afternoon.dusk()
  claim never panics

  // It finds fault exactly when the plan loses.
  claim is_faultless(result) == (attempt.end() == afternoon.noon())

  // Its steps are the opposites of the apprentice's, with each thread in the order that undoes it.
  claim result.steps.size == afternoon.spells().size
  claim have_same_threads(result.solution(), backward(afternoon.spells()))

  // A win with no spell to spare is drawn as the player wrote it. So with the two claims above, no
  // win is shorter than the afternoon, and one that's as short keeps to the threads.
  claim if attempt.end() == afternoon.noon() and attempt.spells.size <= afternoon.spells().size {
    result.solution() == attempt.spells
  }

  // Each spell of the plan is shown exactly once, under its own number, and with the obstacle that
  // it really met.
  claim every at in 0..attempt.spells.size { times_shown(result.steps, result.extras, at) == 1 }
  claim every cast in result.extras { is_true_to(cast, attempt) and cast.fate != :undid }
  claim every step in result.steps {
    if step.cast is some(cast) { is_true_to(cast, attempt) and cast.spell == step.spell }
  }

  // A step is only called missing if the plan has no try at it to spare.
  claim every step in result.steps {
    if step.cast is none {
      every cast in result.extras { cast.spell != step.spell }
    }
  }

  // A step is called spoiled if one of the other steps had worked before it, and every step above
  // it on a thread had had its turn. Otherwise it's called out of turn.
  claim is_fair_about_order(result.steps, result.extras)

  tangle = untangle(afternoon, attempt)
  proof is_clear_at_noon(tangle)
  proof wastes_nothing(tangle.casts, attempt)
  var found = lay_out(tangle)
  found.excuse()
  found
}

// This waits for the whole layout, since only then is it known which spells are the other steps.
fn Review.excuse(edit self) {
  proved require every cast in @extras { cast.fate != :undid }
  proved require every step in @steps {
    if step.cast is some(cast) { cast.spell == step.spell }
  }

  claim is_fair_about_order(@steps, @extras)

  for at in 0..@steps.size {
    invariant is_fair_about_order(@steps[..at], @extras)

    @steps[at].is_excused = @steps[at].cast is some(cast)
      and @extras.any(other => other.at < cast.at and other.fate is :stray | :detour)
      and not @steps[..at].any(above => above.holds_up(cast))
  }
}

// The steps that were undone come first. Each of the rest is matched with the first try at it.
fn lay_out(tangle: Tangle) -> Review {
  claim is_faultless(result) == tangle.spells.is_empty()
  claim result.solution()
    == undone(tangle.casts) + backward(tangle.spells[..tangle.afternoon_left()])
  claim every at in 0..tangle.casts.size { times_shown(result.steps, result.extras, at) == 1 }
  claim every cast in result.extras { tangle.casts.has(cast) and cast.fate != :undid }
  claim every step in result.steps {
    if step.cast is some(cast) {
      tangle.casts.has(cast) and cast.spell == step.spell
    } else {
      every cast in result.extras { cast.spell != step.spell }
    }
  }

  var steps =
    tangle.casts.filter(cast => cast.fate == :undid).map(cast => Step { spell: cast.spell, cast })
  var extras = tangle.casts.filter(cast => cast.fate != :undid)
  prove every at in 0..tangle.casts.size { times_shown(steps, extras, at) == 1 } by {
    shows_once(tangle.casts, at)
  }

  proof lists_its_strays(tangle)
  for done, left in reverse tangle.spells[..tangle.afternoon_left()] {
    invariant steps.map(step => step.spell)
      == undone(tangle.casts) + backward(tangle.spells[done..tangle.afternoon_left()])
    invariant (every step in steps { step.mark() == :undone }) == (done == tangle.afternoon_left())
    invariant if done == tangle.afternoon_left() {
      extras == tangle.casts.filter(cast => cast.fate != :undid)
    }

    invariant every at in 0..tangle.casts.size { times_shown(steps, extras, at) == 1 }

    spell = left.opposite()
    if extras.find_where(cast => cast.spell == spell) is some(at) {
      steps.push(Step { spell, cast: extras.remove(at) })
    } else {
      steps.push(Step { spell, cast: none })
    }
  }

  Review { steps, extras }
}

// The rest of this file says what the claims above mean.

spec fn is_faultless(found: Review) -> Bool {
  (every step in found.steps { step.mark() == :undone })
    and every cast in found.extras { cast.fate != :stray }
}

spec fn is_fair_about_order(steps: [Step], extras: [Cast]) -> Bool {
  every at, step in steps {
    is_in_turn = follows_a_mess(step, extras) and not jumps_the_queue(step, steps[..at])
    match step.mark() {
      :spoiled => is_in_turn
      :mistimed => not is_in_turn
      :blocked => step.is_excused == is_in_turn
      :undone | :missing => true
    }
  }
}

spec fn follows_a_mess(step: Step, extras: [Cast]) -> Bool {
  any other in extras {
    other.fate is not :blocked(_) and step.cast is some(cast) and other.at < cast.at
  }
}

spec fn jumps_the_queue(step: Step, above: [Step]) -> Bool {
  any other in above {
    other.spell.depends_on(step.spell)
      and (other.mark() is :missing | :mistimed
        or (other.mark() == :blocked and not other.is_excused)
        or (other.cast is some(first) and step.cast is some(second) and first.at >= second.at))
  }
}

spec fn times_shown(steps: [Step], extras: [Cast], at: Int) -> Int {
  steps.count(step => step.cast?.at == at) + extras.count(cast => cast.at == at)
}
