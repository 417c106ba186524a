// The code in a made afternoon's link. Links outlive this version, so the layout must never change.
// It's all digits, so it can't spell a word, and a later layout can begin with a letter.
//
//   2 digits   the number of spells
//   9 digits   the state of each thing at noon
//   1 each     the thing that each spell changes
//   1 each     what each spell does to it
//   3 digits   the remainder when all of that, read as one number, is divided by 997
//
// The first part gives away a code of the wrong length, and the last a digit that has changed.
import ./afternoon { Afternoon, can_be_won, has_18_spells_at_most }
import ./proofs/routes { is_direct }
import ./room { Room, State }
import ./things { Spell, Thing }

part proofs/code

pub const fewest_to_share = 3

const noon_at = 2
const spells_at = 11
const check_size = 3
const divisor = 997

type Digit = u8 where it <= 9

// The code numbers the things for itself, so that their own table can be reordered.
const numbered: [Thing; 9] = [:shoe, :wool, :cup, :candle, :umbrella, :cat, :box, :basket, :trunk]

// A state and a spell's effect are each a container or none, and then on or off, or in or out.
const places: [Thing?; 4] = [none, :box, :basket, :trunk]

pub fn can_be_shared(afternoon: Afternoon) -> Bool { afternoon.spells().size >= fewest_to_share }

pub fn encode(afternoon: Afternoon) -> Text {
  claim never panics
  claim result.size == 14 + 2 * afternoon.spells().size and result.size <= 60
  claim every byte in result.bytes { byte.is_digit() }
  claim result.bytes
    == with_check(contents(afternoon.noon(), afternoon.spells())).map(digit => '0' + digit)

  proof has_18_spells_at_most(afternoon)
  prove every spell in afternoon.spells() { places.has(spell.container()) }
  var code = ""
  for digit in with_check(contents(afternoon.noon(), afternoon.spells())) { code.push('0' + digit) }
  code
}

// Returns none if the code is damaged.
pub fn decode(code: Str) -> Afternoon? {
  claim never panics
  claim if result is some(opened) { opened.spells().size >= 3 and encode(opened) == code }
  claim every made: Afternoon {
    if is_code_for(code, made) { result == made }
  }

  count = (code.size - spells_at - check_size) / 2
  if count < fewest_to_share or not code.bytes.all(byte => byte is '0'..='9') { return none }
  digits = code.bytes.map(byte => Digit(byte - '0'))
  prove every made: Afternoon {
    if is_code_for(code, made) {
      count == made.spells().size and holds(digits, made.noon(), made.spells())
    }
  }

  afternoon = try read_afternoon(digits, count)

  // This is what tests the number of spells and the check.
  if encode(afternoon) == code { afternoon } else { none }
}

fn contents(noon: Room, spells: [Spell]) -> List<Digit> {
  proved require spells.size < 100 and every spell in spells { places.has(spell.container()) }
  claim never panics
  claim result.size == spells_at + 2 * spells.size and holds(result, noon, spells)

  count: List<Digit> = [Digit(spells.size / 10), Digit(spells.size % 10)]
  count
    + numbered.map(thing => pack(noon.holder(thing), noon.is_on(thing)))
    + spells.map(spell => number(spell.subject()))
    + spells.map(spell => effect(spell))
}

fn number(thing: Thing) -> Digit {
  Digit(numbered.find(thing) else panic("every thing is numbered"))
}

fn effect(spell: Spell) -> Digit {
  proved require places.has(spell.container())
  claim read_spell(number(spell.subject()), result) == spell

  pack(spell.container(), spell is :turn(_, true) | :put_in(_, _))
}

fn pack(container: Thing?, flag: Bool) -> Digit {
  proved require places.has(container)
  claim never panics
  claim unpack(result) == (container, flag)

  place = places.find(container) else panic("only a container holds anything")
  Digit(2 * place + if flag { 1 } else { 0 })
}

fn unpack(digit: Digit) -> (Thing?, Bool)? {
  if digit / 2 >= places.size { return none }
  (places[digit / 2], digit % 2 == 1)
}

fn with_check(digits: [Digit]) -> List<Digit> {
  claim result.size == digits.size + 3 and result[..digits.size] == digits
  claim 100 * result[digits.size] + 10 * result[digits.size + 1] + result[digits.size + 2]
    == remainder_of(digits)

  var remainder = 0
  for digit in digits { remainder = (10 * remainder + digit) % divisor }
  digits + [Digit(remainder / 100), Digit(remainder / 10 % 10), Digit(remainder % 10)]
}

fn read_afternoon(digits: [Digit], count: Int) -> Afternoon? {
  proved require count >= 0 and digits.size >= spells_at + 2 * count
  claim every made: Afternoon {
    if count == made.spells().size and holds(digits, made.noon(), made.spells()) { result == made }
  }

  Afternoon.of(try read_noon(digits), try read_spells(digits, count))
}

fn read_noon(digits: [Digit]) -> Room? {
  proved require digits.size >= spells_at
  claim every room: Room {
    if (every thing: Thing {
      unpack(digits[noon_at + number(thing)]) == (room.holder(thing), room.is_on(thing))
    }) {
      result == room
    }
  }

  var states = [State {}; 9]
  for thing in Thing.all {
    (holder, is_on) = try unpack(digits[noon_at + number(thing)])
    states[Int(thing)] = State { is_on, holder }
  }

  Room.of(states)
}

fn read_spells(digits: [Digit], count: Int) -> List<Spell>? {
  proved require count >= 0 and digits.size >= spells_at + 2 * count
  claim if result is some(found) {
    found.size == count and every i in 0..count {
      read_spell(digits[spells_at + i], digits[spells_at + i + count]) == found[i]
    }
  } else {
    any i in 0..count {
      read_spell(digits[spells_at + i], digits[spells_at + i + count]) is none
    }
  }

  var spells = List<Spell>()
  for at in spells_at..spells_at + count {
    spells.push(try read_spell(digits[at], digits[at + count]))
  }

  spells
}

fn read_spell(subject: Digit, packed: Digit) -> Spell? {
  thing = try numbered.get(subject)
  match try unpack(packed) {
    (none, is_on) => :turn(thing, is_on)
    (some(container), true) => :put_in(thing, container)
    (some(container), false) => :take_out(thing, container)
  }
}
