// Compares an attempt with the afternoon, step by step. This explains a verdict, and has no say in
// it.
import ./afternoon { Afternoon }
import ./proofs/routes { backward }
import ./proofs/threads { have_same_threads, thread }
import ./tangle {
  Cast, Tangle, is_clear_at_noon, is_true_to, lists_its_strays, undone, untangle, wastes_nothing,
}
import ./things { Spell, Thing }
import ./timeline { Timeline }

// A spell that the afternoon called for, and the player's try at it if they remembered it.
pub data Step { spell: Spell, cast: Cast?, had_its_turn: Bool }

// A try that works can still undo nothing. Either a new mess was in its way, or the order was
// wrong.
pub table Mark | label: Str {
  undone       | "undone"
  blocked      | "blocked"
  mistimed     | "out of turn"
  spoiled      | "spoiled"
  missing      | "missing"
}

pub fn Step.mark(self) -> Mark {
  claim (result == :missing) == (@cast is none)
  claim (result == :undone) == (@cast?.fate == :undid)
  claim (result == :blocked) == (@cast?.fate is some(:blocked(_)))

  cast = @cast else return :missing
  match cast.fate {
    :undid => :undone
    :blocked(_) => :blocked
    :stray | :detour => if @had_its_turn { :spoiled } else { :mistimed }
  }
}

pub data Review {
  // These are in an order that wins, which begins with the ones that the player got right.
  steps: List<Step>,
  // The rest of the plan, which the afternoon didn't call for.
  extras: List<Cast>,
}

pub fn Review.count(self, mark: Mark) -> Int { @steps.count(step => step.mark() == mark) }

// The steps' spells, from the top.
pub fn Review.solution(self) -> List<Spell> { @steps.map(step => step.spell) }

// The things that the steps touch, in the order that they come up.
pub fn Review.threads(self) -> List<Thing> {
  claim every thing: Thing {
    result.count_of(thing) == if thread(@solution(), thing).is_empty() { 0 } else { 1 }
  }

  Thing.all
    .filter(thing => @steps.any(step => step.spell.touches(thing)))
    .sorted_by(thing => @steps.find_where(step => step.spell.touches(thing)) else 0)
}

// Whether a step above this position has to come before one at or below it, on account of `thing`.
pub fn Review.binds(self, thing: Thing, at: Int) -> Bool {
  claim result == any above in 0..at {
    any below in at..@steps.size {
      @steps[above].spell.touches(thing) and @steps[below].spell.touches(thing)
    }
  }

  @steps[..at].any(step => step.spell.touches(thing))
    and @steps[at..].any(step => step.spell.touches(thing))
}

pub fn review(afternoon: Afternoon, attempt: Timeline) -> Review {
  proved require attempt.start() == afternoon.dusk()
  claim never panics

  // It finds fault exactly when the plan loses.
  claim is_faultless(result) == (attempt.end() == afternoon.noon())

  // Its steps are the opposites of the apprentice's, with each thread in the order that undoes it.
  claim result.steps.size == afternoon.spells().size
  claim have_same_threads(result.solution(), backward(afternoon.spells()))

  // A win with no spell to spare is drawn as the player wrote it. So with the two claims above, no
  // win is shorter than the afternoon, and one that's as short keeps to the threads.
  claim if attempt.end() == afternoon.noon() and attempt.spells.size <= afternoon.spells().size {
    result.solution() == attempt.spells
  }

  // Each spell of the plan is shown exactly once, under its own number, and with the obstacle that
  // it really met.
  claim every at in 0..attempt.spells.size { times_shown(result.steps, result.extras, at) == 1 }
  claim every cast in result.extras { is_true_to(cast, attempt) and cast.fate != :undid }
  claim every step in result.steps {
    if step.cast is some(cast) { is_true_to(cast, attempt) and cast.spell == step.spell }
  }

  // A step is only called missing if the plan has no try at it to spare.
  claim every step in result.steps {
    if step.cast is none {
      every cast in result.extras { cast.spell != step.spell }
    }
  }

  // A step is called spoiled if one of the other steps had worked before it, and every step above
  // it on a thread had had its turn. Otherwise it's called out of turn.
  claim is_fair_about_order(result.steps, result.extras)

  tangle = untangle(afternoon, attempt)
  proof is_clear_at_noon(tangle)
  proof wastes_nothing(tangle.casts, attempt)
  layout = lay_out(tangle)
  Review { steps: judge_turns(layout), extras: layout.extras }
}

// Which of the plan's spells goes with each needed one, and which are left over. Nothing here has a
// mark, since that depends on all of the extras.
data Layout { pairs: List<Pair>, extras: List<Cast> }
data Pair { spell: Spell, cast: Cast? }

// The spells that were undone come first. Each of the rest is paired with the first try at it.
fn lay_out(tangle: Tangle) -> Layout {
  spec left = tangle.spells[..tangle.afternoon_left()]
  claim tangle.spells.is_empty()
    == ((every pair in result.pairs { pair.cast?.fate == :undid })
      and every cast in result.extras { cast.fate != :stray })
  claim result.pairs.map(pair => pair.spell) == undone(tangle.casts) + backward(left)
  claim every at in 0..tangle.casts.size { times_laid_out(result.pairs, result.extras, at) == 1 }
  claim every cast in result.extras { tangle.casts.has(cast) and cast.fate != :undid }
  claim every pair in result.pairs {
    if pair.cast is some(cast) {
      tangle.casts.has(cast) and cast.spell == pair.spell
    } else {
      every cast in result.extras { cast.spell != pair.spell }
    }
  }

  casts = tangle.casts
  count = tangle.afternoon_left()
  var pairs =
    casts.filter(cast => cast.fate == :undid).map(cast => Pair { spell: cast.spell, cast })
  var extras = casts.filter(cast => cast.fate != :undid)
  prove every at in 0..casts.size { times_laid_out(pairs, extras, at) == 1 }

  proof lists_its_strays(tangle)
  for done, pips_spell in reverse tangle.spells[..count] {
    invariant pairs.map(pair => pair.spell) == undone(casts) + backward(tangle.spells[done..count])
    invariant (every pair in pairs { pair.cast?.fate == :undid }) == (done == count)
    invariant if done == count { extras == casts.filter(cast => cast.fate != :undid) }
    invariant every at in 0..casts.size { times_laid_out(pairs, extras, at) == 1 }

    spell = pips_spell.opposite()
    if extras.find_where(cast => cast.spell == spell) is some(at) {
      pairs.push(Pair { spell, cast: extras.remove(at) })
    } else {
      pairs.push(Pair { spell, cast: none })
    }
  }

  Layout { pairs, extras }
}

// Makes a step of each pair. It goes from the top, since a step's turn depends on those above it.
fn judge_turns(layout: Layout) -> List<Step> {
  proved require every cast in layout.extras { cast.fate != :undid }
  proved require every pair in layout.pairs {
    if pair.cast is some(cast) { cast.spell == pair.spell }
  }

  claim result.map(step => step.spell) == layout.pairs.map(pair => pair.spell)
  claim every at, step in result { step.cast == layout.pairs[at].cast }
  claim every at: Int {
    times_shown(result, layout.extras, at) == times_laid_out(layout.pairs, layout.extras, at)
  }

  claim is_fair_about_order(result, layout.extras)

  var steps = List<Step>()
  for pair in layout.pairs {
    had_its_turn = pair.cast is some(cast) and has_had_its_turn(cast, steps, layout.extras)
    steps.push(Step { spell: pair.spell, cast: pair.cast, had_its_turn })
  }

  steps
}

// A try has had its turn if it undid its step. Otherwise it has if one of the extras had worked
// before it, and every step above it on its threads had had its turn by then.
fn has_had_its_turn(cast: Cast, above: [Step], extras: [Cast]) -> Bool {
  if cast.fate == :undid { return true }
  extras.any(extra => extra.at < cast.at and extra.fate is :stray | :detour)
    and above.all(step => not step.spell.depends_on(cast.spell) or step.had_its_turn_before(cast))
}

fn Step.had_its_turn_before(self, later: Cast) -> Bool {
  @had_its_turn and @cast is some(cast) and cast.at < later.at
}

// The rest of this file says what the claims above mean.

spec fn is_faultless(found: Review) -> Bool {
  (every step in found.steps { step.mark() == :undone })
    and every cast in found.extras { cast.fate != :stray }
}

spec fn is_fair_about_order(steps: [Step], extras: [Cast]) -> Bool {
  every at, step in steps {
    should_have_had_its_turn = step.mark() == :undone
      or (follows_a_mess(step, extras) and not jumps_the_queue(step, steps[..at]))
    step.had_its_turn == should_have_had_its_turn and match step.mark() {
      :spoiled => should_have_had_its_turn
      :mistimed => not should_have_had_its_turn
      :undone | :blocked | :missing => true
    }
  }
}

spec fn follows_a_mess(step: Step, extras: [Cast]) -> Bool {
  any other in extras {
    other.fate is not :blocked(_) and step.cast is some(cast) and other.at < cast.at
  }
}

spec fn jumps_the_queue(step: Step, above: [Step]) -> Bool {
  any other in above {
    other.spell.depends_on(step.spell)
      and (other.mark() is :missing | :mistimed
        or (other.mark() == :blocked and not other.had_its_turn)
        or (other.cast is some(first) and step.cast is some(second) and first.at >= second.at))
  }
}

spec fn times_shown(steps: [Step], extras: [Cast], at: Int) -> Int {
  steps.count(step => step.cast?.at == at) + extras.count(cast => cast.at == at)
}

spec fn times_laid_out(pairs: [Pair], extras: [Cast], at: Int) -> Int {
  pairs.count(pair => pair.cast?.at == at) + extras.count(cast => cast.at == at)
}
