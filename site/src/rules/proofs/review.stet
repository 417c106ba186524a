part of review

// Splitting the casts into pairs and extras neither drops nor repeats one.
proof fn lays_out_once(casts: [Cast], at: Int) {
  require every i, cast in casts { cast.at == i }
  claim times_laid_out(
    casts.filter(cast => cast.fate == :undid).map(cast => Pair { spell: cast.spell, cast }),
    casts.filter(cast => cast.fate != :undid),
    at,
  ) == if 0 <= at < casts.size { 1 } else { 0 }

  if casts.size > 0 { lays_out_once(casts[..casts.size - 1], at) }
}

spec fn times_laid_out(pairs: [Pair], extras: [Cast], at: Int) -> Int {
  pairs.count(pair => pair.cast?.at == at) + extras.count(cast => cast.at == at)
}
