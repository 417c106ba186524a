import ./room { practice_room }
import ./samples {
  all_the_mischief, boxed_shoe, boxed_shoe_code, draft_of, finished_draft, hidden_cat,
  hidden_cat_code, mischief_code,
}

const letters_and_digits = "0123456789abcdefghijklmnopqrstuvwxyzABCDEFGHIJKLMNOPQRSTUVWXYZ"

// If this fails, links that people have shared no longer open what they did. Mend the program, and
// leave these codes as they are.
test "a code holds the afternoon that it always has" {
  (recipe, code) = each(
    (boxed_shoe, boxed_shoe_code),
    (hidden_cat, hidden_cat_code),
    (all_the_mischief, mischief_code),
  )
  afternoon = draft_of(recipe).afternoon
  expect encode(afternoon) == code and decode(code) == afternoon
}

test "whatever is made reads back from its code, once it has three spells" (seed: u32) {
  var draft = finished_draft(seed)
  while not draft.spells().is_empty() {
    code = encode(draft.afternoon)
    expect code.size <= 60 and code.bytes.all(byte => byte.is_digit())
    expect decode(code) == if draft.spells().size >= 3 { some(draft.afternoon) } else { none }
    draft.rub_out()
  }
}

test "a code that's cut short, lengthened or changed anywhere is refused" {
  code = each(boxed_shoe_code, mischief_code)
  for at in 0..code.size {
    (before, after) = (code[..at], code[at + 1..])
    expect decode(before) is none and decode(after) is none and decode(before + after) is none
    for other in letters_and_digits.chars {
      changed = "{before}{other}{after}"
      expect changed == code or decode(changed) is none
      expect decode("{before}{other}{code[at..]}") is none and decode("{code}{other}") is none
    }
  }

  for odd in ["{code} ", "{code}é", code.repeat(2), "0".repeat(100_000)] {
    expect decode(odd) is none
  }
}

// A code whose count and check are right, whatever else it says.
fn forged(noon: Str, subjects: Str, effects: Str) -> Text {
  body = "{subjects.size.zero_pad(2)}{noon}{subjects}{effects}"
  with_check(body.bytes.map(byte => Digit(byte - '0'))).map(digit => "{digit}").join("")
}

test "a list that couldn't have been made is refused, even with a good check" {
  expect forged("001010100", "0063", "1301") == boxed_shoe_code
  (subjects, effects) = each(
    ("", ""),
    ("03", "11"),    // There are only two spells.
    ("030", "110"),  // The shoe is tied, and then untied.
    ("032", "113"),  // The full cup goes in the box.
    ("038", "113"),  // So does the trunk.
    ("033", "111"),  // The candle is lit twice.
    ("039", "111"),  // There's no such thing.
    ("031", "118"),  // There's no such effect.
  )
  expect decode(forged("001010100", subjects, effects)) is none
}

test "a noon that couldn't have been arranged is refused, even with a good check" {
  expect decode(forged("002000000", "013", "111")) is not none
  noon = each(
    "003000000",  // The cup is in the box, and is full.
    "002002000",  // The cat is in there too.
    "000000200",  // The box is in itself.
    "000000020",  // The basket is in the box.
    "000000500",  // The box is in the basket, and is open.
    "008000000",  // There's no such state.
  )
  expect decode(forged(noon, "013", "111")) is none
}

// A generated Room can be any that the type's claims allow, so it can be any that a code gives.
test "every room can be arranged from the practice room" (noon: Room) {
  var room = practice_room()
  for thing in Thing.all {
    if noon.occupant(thing) is some(occupant) {
      room = room.after(:turn(thing, true)).after(:put_in(occupant, thing))
    }

    room = room.after(:turn(thing, noon.is_on(thing)))
  }

  expect room == noon
}
