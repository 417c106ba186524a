part of code

// A code opens exactly the afternoon that it was written for.
pub proof fn reads_back(afternoon: Afternoon) {
  require afternoon.spells().size >= 3
  claim decode(encode(afternoon)) == afternoon
}

// Whatever a link says, the friend who follows it gets a fair game or none.
pub proof fn only_opens_a_fair_game(code: Str) {
  claim if decode(code) is some(opened) {
    (every at, spell in opened.spells() { opened.timeline.rooms[at].allows(spell) })
      and is_direct(opened.spells())
      and opened.is_undone_by(opened.undoing())
  }

  if decode(code) is some(opened) { can_be_won(opened) }
}

// No good code begins with another, so one that's cut short or added to is refused.
pub proof fn has_one_length(shorter: Str, longer: Str) {
  require shorter.size < longer.size and shorter.bytes == longer.bytes[..shorter.size]
  claim decode(shorter) is none or decode(longer) is none

  // Both begin with the same two digits, which give the length of each.
  begins_with_its_length(shorter)
  begins_with_its_length(longer)
}

proof fn begins_with_its_length(code: Str) {
  claim if decode(code) is not none {
    code.size == 14 + 2 * (10 * (code[0] - '0') + (code[1] - '0'))
  }
}

// No two good codes differ in just one character.
pub proof fn notices_one_change(code: Str, changed: Str, at: Int) {
  require code.size == changed.size and 0 <= at < code.size
  require every i in 0..code.size { (code[i] != changed[i]) == (i == at) }
  claim decode(code) is none or decode(changed) is none

  if decode(code) is some(a) and decode(changed) is some(b) {
    remainders_differ(contents(a.noon(), a.spells()), contents(b.noon(), b.spells()), at)
  }
}

spec fn is_code_for(code: Str, made: Afternoon) -> Bool {
  made.spells().size >= 3 and encode(made) == code
}

spec fn remainder_of(digits: [Digit]) -> Int {
  claim 0 <= result < 997

  last = digits.last() else return 0
  (10 * remainder_of(digits[..digits.size - 1]) + last) % 997
}

proof fn remainders_differ(a: [Digit], b: [Digit], at: Int) {
  require a.size == b.size and at >= 0 and every i in 0..a.size { (a[i] != b[i]) == (i == at) }
  claim (remainder_of(a) != remainder_of(b)) == (at < a.size)

  if a.size > 0 { remainders_differ(a[..a.size - 1], b[..b.size - 1], at) }
}

// Whether each part of the layout, but for the check, reads as this afternoon's.
spec fn holds(digits: [Digit], noon: Room, spells: [Spell]) -> Bool {
  digits.size >= spells_at + 2 * spells.size
    and 10 * digits[0] + digits[1] == spells.size
    and (every thing: Thing {
      unpack(digits[noon_at + number(thing)]) == (noon.holder(thing), noon.is_on(thing))
    })
    and every at, spell in spells {
      read_spell(digits[spells_at + at], digits[spells_at + at + spells.size]) == spell
    }
}
