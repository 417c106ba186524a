part of review

// Splitting the casts into steps and extras neither drops nor repeats one.
proof fn shows_once(casts: [Cast], at: Int) {
  require every i, cast in casts { cast.at == i }
  claim times_shown(
    casts.filter(cast => cast.fate == :undid).map(cast => Step { spell: cast.spell, cast }),
    casts.filter(cast => cast.fate != :undid),
    at,
  ) == if 0 <= at < casts.size { 1 } else { 0 }

  if casts.size > 0 { shows_once(casts[..casts.size - 1], at) }
}
