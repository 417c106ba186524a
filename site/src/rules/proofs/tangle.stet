part of tangle

pub proof fn is_clear_at_noon(tangle: Tangle) {
  claim (tangle.room == tangle.afternoon.noon()) == tangle.spells.is_empty()

  if tangle.spells.size > 0 {
    never_comes_full_circle(tangle.afternoon.noon(), tangle.spells)
  }
}

pub proof fn lists_its_strays(tangle: Tangle) {
  claim tangle.strays.is_empty()
    == every cast in tangle.casts.filter(cast => cast.fate != :undid) { cast.fate != :stray }
}

// If every spell of a plan undid something, then those spells are the plan.
pub proof fn wastes_nothing(casts: [Cast], attempt: Timeline) {
  require casts.size == attempt.spells.size
  require every at, cast in casts { cast.spell == attempt.spells[at] }
  claim if undone(casts).size >= casts.size { undone(casts) == attempt.spells }
}
