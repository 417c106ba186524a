// The code in a made afternoon's link. Links outlive this version, so the layout must never change.
// It's all digits, so it can't spell a word, and a later layout can begin with a letter.
//
//   2 digits   the number of spells
//   9 digits   the state of each thing at noon
//   1 each     the thing that each spell changes
//   1 each     what each spell does to it
//   3 digits   the remainder when all of that, read as one number, is divided by 997
//
// The first part gives away a code of the wrong length, and the last a digit that has changed.
import ./afternoon { Afternoon }
import ./room { Room, State }
import ./things { Spell, Thing }

pub const fewest_to_share = 3

const noon_at = 2
const spells_at = 11
const check_size = 3
const divisor = 997

type Digit = u8 where it <= 9

// The code numbers the things for itself, so that their own table can be reordered.
const numbered: [Thing; 9] = [:shoe, :wool, :cup, :candle, :umbrella, :cat, :box, :basket, :trunk]

// A state and a spell's effect are each a container or none, and then on or off, or in or out.
const places: [Thing?; 4] = [none, :box, :basket, :trunk]

pub fn can_be_shared(afternoon: Afternoon) -> Bool { afternoon.spells().size >= fewest_to_share }

pub fn encode(afternoon: Afternoon) -> Text {
  var code = ""
  for digit in with_check(contents(afternoon.noon(), afternoon.spells())) { code.push('0' + digit) }
  code
}

// Returns none if the code is damaged.
pub fn decode(code: Str) -> Afternoon? {
  count = (code.size - spells_at - check_size) / 2
  if count < fewest_to_share or not code.bytes.all(byte => byte.is_digit()) { return none }
  digits = code.bytes.map(byte => Digit(byte - '0'))
  afternoon = try Afternoon.of(try read_noon(digits), try read_spells(digits, count))

  // This is what tests the number of spells and the check.
  if encode(afternoon) == code { afternoon } else { none }
}

fn contents(noon: Room, spells: [Spell]) -> List<Digit> {
  count: List<Digit> = [Digit(spells.size / 10), Digit(spells.size % 10)]
  count
    + numbered.map(thing => pack(noon.holder(thing), noon.is_on(thing)))
    + spells.map(spell => number(spell.subject()))
    + spells.map(effect)
}

fn number(thing: Thing) -> Digit {
  Digit(numbered.find(thing) else panic("every thing is numbered"))
}

fn effect(spell: Spell) -> Digit {
  pack(spell.container(), spell is :turn(_, true) | :put_in(_, _))
}

fn pack(container: Thing?, flag: Bool) -> Digit {
  place = places.find(container) else panic("only a container holds anything")
  Digit(2 * place + if flag { 1 } else { 0 })
}

fn unpack(digit: Digit) -> (Thing?, Bool)? {
  if digit / 2 >= places.size { return none }
  (places[digit / 2], digit % 2 == 1)
}

fn with_check(digits: [Digit]) -> List<Digit> {
  var remainder = 0
  for digit in digits { remainder = (10 * remainder + digit) % divisor }
  digits + [Digit(remainder / 100), Digit(remainder / 10 % 10), Digit(remainder % 10)]
}

fn read_noon(digits: [Digit]) -> Room? {
  var states = [State {}; 9]
  for thing in Thing.all {
    (holder, is_on) = try unpack(digits[noon_at + number(thing)])
    states[Int(thing)] = State { is_on, holder }
  }

  Room.of(states)
}

fn read_spells(digits: [Digit], count: Int) -> List<Spell>? {
  var spells = List<Spell>()
  for at in spells_at..spells_at + count {
    spells.push(try read_spell(digits[at], digits[at + count]))
  }

  spells
}

fn read_spell(subject: Digit, packed: Digit) -> Spell? {
  thing = try numbered.get(subject)
  match try unpack(packed) {
    (none, is_on) => :turn(thing, is_on)
    (some(container), true) => :put_in(thing, container)
    (some(container), false) => :take_out(thing, container)
  }
}
