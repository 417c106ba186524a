// Each thing has its own note, so an afternoon can be remembered by ear too.
import ./things { Spell, Thing }

// Semitones above the A below middle C. The scale is pentatonic, so any order sounds well.
table note(thing: Thing) -> Int {
  :trunk    => 3
  :basket   => 5
  :box      => 7
  :shoe     => 10
  :umbrella => 12
  :wool     => 15
  :cup      => 17
  :cat      => 19
  :candle   => 22
}

const octave = 12

pub const blocked_tune: List<Int> = [-3, -4]
pub const winning_tune: List<Int> = [15, 19, 22, 27, 31, 34]

// A spell's opposite plays its notes backward.
pub fn tune(spell: Spell) -> List<Int> {
  match spell {
    :turn(thing, true) => [note(thing), note(thing) + octave]
    :turn(thing, false) => [note(thing) + octave, note(thing)]
    :put_in(thing, container) => [note(thing), note(container)]
    :take_out(thing, container) => [note(container), note(thing)]
  }
}

pub fn frequency(semitones: Int) -> F64 { 220.0 * 2.0.pow(F64(semitones) / F64(octave)) }

test "a spell's opposite plays its tune backward" (spell: Spell) {
  expect tune(spell.opposite()) == tune(spell).reversed()
}

expect frequency(0) == 220.0 and frequency(12) == 440.0
