import codec
import sha256 { sha256 }
import ./samples { fewest_spells }
import ./things { Thing }
import ./words { describe }

test "an afternoon uses only the things of its day" (day: Day, seed: u32) {
  afternoon = generate(day, seed)
  for thing in Thing.all {
    if day.things().has(thing) { continue }
    expect not afternoon.spells().any(spell => spell.touches(thing))
    expect afternoon.noon().holder(thing) is none and afternoon.noon().occupant(thing) is none
  }
}

test "every afternoon has a swap that still wins, and an order that loses" (day: Day, seed: u32) {
  afternoon = generate(day, seed)
  var wins = 0
  for i in 1..day.spell_count {
    var plan = afternoon.undoing()
    plan.swap(i - 1, i)
    if afternoon.is_undone_by(plan) { wins += 1 }
  }

  expect wins > 0
  expect not afternoon.is_undone_by(afternoon.undoing().reversed())
}

test "seeds give many different afternoons, from many different rooms" {
  afternoons = List.filled_by(40, seed => generate(:thursday, u32(seed)))
  expect Set.of(afternoons.map(afternoon => afternoon.undoing())).size == 40
  expect Set.of(afternoons.map(afternoon => afternoon.noon())).size > 30
}

test "there's no shortcut, so every step has to be remembered" {
  set_time_limit(120s)
  for day in Day.all {
    for seed in 0..10 {
      afternoon = generate(day, u32(seed))
      expect fewest_spells(afternoon.dusk(), afternoon.noon(), day.things()) == day.spell_count
    }
  }
}

// A link names only a day and a seed. If this fails, links that people have shared now show other
// afternoons, so only record a new digest if that's meant.
test "a day and a seed give the afternoon that they always have" {
  var record = ""
  for day in Day.all {
    for seed in 0..50 {
      afternoon = generate(day, u32(seed))
      for thing in day.things() {
        state = afternoon.noon().state(thing)
        record.add("{state.is_on} {state.holder?.name else "out"} ")
      }

      for spell in afternoon.spells() { record.add("{describe(spell)} ") }
    }
  }

  expect codec.hex(sha256(record))
    == "e7c444a1175f3807e5783c2a49aad7eb48e08017d058fef610cefbf78924f67a"
}
