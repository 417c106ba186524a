part of review

// Splitting the casts into steps and extras neither drops nor repeats one.
proof fn shows_once(casts: [Cast], at: Int) {
  require every i, cast in casts { cast.at == i }
  claim times_shown(
    casts.filter(cast => cast.fate == :undid).map(cast => Step { spell: cast.spell, cast }),
    casts.filter(cast => cast.fate != :undid),
    at,
  ) == if 0 <= at < casts.size { 1 } else { 0 }

  if casts.size > 0 { shows_once(casts[..casts.size - 1], at) }
}

// The spells that undid one of the apprentice's.
spec fn undone(casts: [Cast]) -> [Spell] {
  casts.filter(cast => cast.fate == :undid).map(cast => cast.spell)
}

proof fn is_clear_at_noon(tangle: Tangle) {
  claim (tangle.room == tangle.afternoon.noon()) == tangle.spells.is_empty()

  if tangle.spells.size > 0 {
    never_comes_full_circle(tangle.afternoon.noon(), tangle.spells)
  }
}

proof fn lists_its_strays(tangle: Tangle) {
  claim tangle.strays.is_empty()
    == every cast in tangle.casts.filter(cast => cast.fate != :undid) { cast.fate != :stray }
}

// If every spell of a plan undid something, then those spells are the plan.
proof fn wastes_nothing(casts: [Cast], attempt: Timeline) {
  require casts.size == attempt.spells.size
  require every at, cast in casts { cast.spell == attempt.spells[at] }
  claim if undone(casts).size >= casts.size { undone(casts) == attempt.spells }
}
