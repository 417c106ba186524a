import ./distances { distances }
import ./generator { generate }
import ./room { Obstacle }
import ./samples {
  Recipe, draft_of, drain, every_spell, fewest_spells, fill, finished_draft, open_box, shoe_and_cup,
  shoe_in, shoe_out, shut_box, untie,
}
import ./things { spells_for }
import ./week { Day }

fn review_of(plan: [Spell]) -> Review { review(shoe_and_cup(), shoe_and_cup().attempt(plan)) }

fn marks(found: Review) -> List<(Spell, Mark)> {
  found.steps.map(step => (step.spell, step.mark()))
}

test "a winning plan is shown in the player's own order" {
  plan = [drain, open_box, shoe_out, untie, shut_box]
  expect marks(review_of(plan)) == plan.map(spell => (spell, Mark.undone))
  expect review_of(plan).extras.is_empty()
}

test "forgetting to take the shoe out blocks one step, and puts another out of turn" {
  found = review_of([open_box, untie, shut_box, drain])
  expect marks(found) == [
    (open_box, :undone),
    (drain, :undone),
    (shoe_out, :missing),
    (shut_box, :mistimed),
    (untie, :blocked),
  ]
  expect found.steps[4].cast == Cast { at: 1, spell: untie, fate: :blocked(:inside(:shoe, :box)) }
  expect found.extras.is_empty()
}

test "a step in its right place isn't out of turn, though it shuts a mess in" {
  found = review_of([open_box, shoe_out, untie, :put_in(:wool, :box), shut_box, drain])
  expect found.count(:undone) == 4 and marks(found).last() == (shut_box, Mark.spoiled)
  expect found.extras == [Cast { at: 3, spell: :put_in(:wool, :box), fate: :stray }]
}

test "a step that was blocked and then done counts as undone" {
  found = review_of([untie, open_box, shoe_out, untie, shut_box, drain])
  expect found.count(:undone) == 5
  expect found.extras == [Cast { at: 0, spell: untie, fate: :blocked(:inside(:shoe, :box)) }]
}

test "spells that never happened are strays, unless they're taken back" {
  found = review_of([:turn(:wool, true), drain, :turn(:cat, true), :turn(:wool, false), fill])
  expect found.extras.map(cast => (cast.at, cast.fate))
    == [(0, :detour), (2, :stray), (3, :detour), (4, :stray)]
}

type Slip = forget(at: u8) | swap(at: u8) | invent(at: u8, choice: u8) | dither(at: u8, choice: u8)

// A random plan is hopeless, so this makes a few slips in a good one.
fn slipped(day: Day, good: [Spell], slips: [Slip]) -> List<Spell> {
  spells = day.things().flat_map(thing => spells_for(thing, day.things()))
  var plan: List<Spell> = good
  for slip in slips {
    if plan.size < 2 { break }
    match slip {
      :forget(at) => _ = plan.remove(at % plan.size)
      :swap(at) => plan.swap(at % (plan.size - 1), at % (plan.size - 1) + 1)
      :invent(at, choice) => plan.insert(at % plan.size, spells[choice % spells.size])
      :dither(at, choice) => {
        place = at % plan.size
        plan.insert(place, spells[choice % spells.size].opposite())
        plan.insert(place, spells[choice % spells.size])
      }
    }
  }

  plan
}

test "the review always agrees with the room" (day: Day, seed: u32, slips: List<Slip>) {
  afternoon = generate(day, seed)
  plan = slipped(day, afternoon.undoing(), slips)
  attempt = afternoon.attempt(plan)
  found = review(afternoon, attempt)

  // It finds fault exactly when the plan loses.
  is_clean =
    found.count(:undone) == day.spell_count and not found.extras.any(cast => cast.fate == :stray)
  expect is_clean == afternoon.is_undone_by(plan)
  expect (distances(afternoon, attempt).last() == 0) == afternoon.is_undone_by(plan)

  // Its steps, read from the top, are a way to win.
  expect found.steps.size == day.spell_count
  expect afternoon.is_undone_by(found.steps.map(step => step.spell))

  // Each spell of the plan is shown once, with the obstacle that it really met.
  casts = (found.steps.filter_map(step => step.cast) + found.extras).sorted_by(cast => cast.at)
  expect casts.map(cast => cast.spell) == plan
  for at, cast in casts {
    obstacle: Obstacle? = if cast.fate is :blocked(met) { met } else { none }
    expect cast.at == at and obstacle == attempt.obstacle(at)
  }

  // A step is only spoiled if one of the other steps had worked before it.
  for step in found.steps {
    if step.mark() == :spoiled and step.cast is some(cast) {
      expect found.extras.any(other => other.at < cast.at and other.fate is :stray | :detour)
    }
  }

  // A step is only missing if the plan doesn't have it.
  for step in found.steps { expect (step.mark() == :missing) == not plan.has(step.spell) }
}

// One of the orders that win, which the swaps choose.
fn winning_order(afternoon: Afternoon, swaps: [u8]) -> List<Spell> {
  var plan = afternoon.undoing()
  for swap in swaps {
    at = swap % (plan.size - 1)
    var swapped = plan
    swapped.swap(at, at + 1)
    if afternoon.is_undone_by(swapped) { plan = swapped }
  }

  plan
}

// With no day, it's an afternoon that a maker has taken as far as it goes.
fn any_afternoon(day: Day?, seed: u32) -> Afternoon {
  if day is some(chosen) { generate(chosen, seed) } else { finished_draft(seed).afternoon }
}

// Each pair says where a spell that the afternoon didn't call for goes, and which it is.
test "a plan that has each step once, in a winning order, has none out of turn" (
  day: Day?,
  seed: u32,
  swaps: List<u8>,
  additions: List<(u8, u8)>,
) {
  afternoon = any_afternoon(day, seed)
  var plan = winning_order(afternoon, swaps)
  uncalled_for = every_spell.filter(it => not plan.has(it))
  for (at, choice) in additions {
    // Most spells are blocked and do no harm, so half of these are chosen from those that work.
    place = at % (plan.size + 1)
    room = afternoon.attempt(plan).rooms[place]
    working = uncalled_for.filter(it => room.allows(it))
    choices = if choice % 2 == 0 and not working.is_empty() { working } else { uncalled_for }
    plan.insert(place, choices[choice / 2 % choices.size])
    expect review(afternoon, afternoon.attempt(plan)).count(:mistimed) == 0
  }
}

// The positions of the steps that this one has to wait for, however many others are in between.
fn waits_for(steps: [Step], at: Int) -> List<Int> {
  var found: List<Int> = [at]
  for above in reverse 0..at {
    if found.any(below => steps[above].spell.depends_on(steps[below].spell)) { found.push(above) }
  }

  found[1..]
}

// Checks each step that worked but undid nothing.
fn expect_fair_blame(found: Review) {
  for at, step in found.steps {
    cast = step.cast else continue
    if cast.fate is not :stray | :detour { continue }
    awaited = waits_for(found.steps, at).map(above => found.steps[above])
    has_waited = awaited.all(other => other.cast is some(first) and first.at < cast.at)
    has_mess = found.extras.any(other => other.at < cast.at and other.fate is :stray | :detour)
    if not has_waited or not has_mess { expect step.mark() == :mistimed }
    if has_waited and awaited.all(other => other.mark() is :undone | :spoiled) {
      expect step.mark() == :spoiled
    }
  }
}

test "a step is spoiled only after a mess and its own turn, and is if all before it went well" (
  day: Day?,
  seed: u32,
  slips: List<Slip>,
) {
  afternoon = any_afternoon(day, seed)
  var plan = afternoon.undoing()
  for slip in slips {
    plan = slipped(day else :sunday, plan, [slip])
    expect_fair_blame(review(afternoon, afternoon.attempt(plan)))
  }
}

// Shutting the basket too soon leaves the box empty, though nothing on the box's thread was early.
test "a step isn't spoiled by another that came out of turn, with no mess to point to" {
  (open_basket, shut_basket) = (Spell.turn(:basket, true), Spell.turn(:basket, false))
  (unpack, pack) = (Spell.take_out(:shoe, :basket), Spell.put_in(:shoe, :basket))
  afternoon = draft_of(Recipe {
    arranging: [shoe_in, shut_box],
    spells: [open_box, shoe_out, open_basket, pack, shut_basket],
  }).afternoon

  found =
    review(afternoon, afternoon.attempt([open_basket, shut_basket, unpack, shoe_in, shut_box]))
  expect found.extras.is_empty() and marks(found).has((shut_box, :mistimed))
}

// The search is slow, so this keeps to a small room and a few slips.
type FewSlips = List<Slip> where it.size <= 4

test "the marks and the clock agree with a search for the way home" (seed: u32, slips: FewSlips) {
  day = Day.wednesday
  afternoon = generate(day, seed)
  attempt = afternoon.attempt(slipped(day, afternoon.undoing(), slips))
  searched = attempt.rooms.map(room => fewest_spells(room, afternoon.noon(), day.things()))
  expect distances(afternoon, attempt) == searched

  // Whatever brought the room nearer to noon undid a step, or else took back a stray.
  found = review(afternoon, attempt)
  casts = found.steps.filter_map(step => step.cast) + found.extras
  (nearer, further) = (
    casts.filter(cast => searched[cast.at + 1] < searched[cast.at]),
    casts.filter(cast => searched[cast.at + 1] > searched[cast.at]),
  )
  expect nearer.all(cast => cast.fate is :undid | :detour)
  expect further.all(cast => cast.fate is :stray | :detour)
  expect nearer.count(cast => cast.fate == :detour) == further.count(cast => cast.fate == :detour)

  // What's left to do is each step that isn't undone, and each stray.
  strays = casts.count(cast => cast.fate == :stray)
  expect searched.last() == day.spell_count - found.count(:undone) + strays
}

test "an order wins exactly when it keeps to every thread" (day: Day, seed: u32, swaps: List<u8>) {
  afternoon = generate(day, seed)
  found = review(afternoon, afternoon.attempt([]))
  shown = found.steps.map(step => step.spell)
  var order = copy shown
  for at in swaps { order.swap(at % (order.size - 1), at % (order.size - 1) + 1) }
  keeps_to_threads = found.threads().all(thing => {
    order.filter(spell => spell.touches(thing)) == shown.filter(spell => spell.touches(thing))
  })

  expect afternoon.is_undone_by(order) == keeps_to_threads
}
