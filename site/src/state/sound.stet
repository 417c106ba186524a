// Plays tunes as little chimes.
import browser
import ../rules/tunes { frequency }
import ./saved

const seconds_between_notes = 0.16
const seconds_to_fade = 0.9

// A browser allows sound only after a click or a key press, so this is made for the first note.
var audio: AudioContext? = none

// It's a port so that a test can listen.
pub port Speaker {
  play(tune: List<Int>)
}

pub data BrowserSpeaker {}

pub BrowserSpeaker is Speaker {
  fn play(self, tune: List<Int>) { ring(tune) }
}

pub fn play(tune: [Int]) {
  if saved.has_sound { Speaker.play(tune) }
}

fn ring(tune: [Int]) {
  if @audio is none and window.supports("AudioContext") { @audio = AudioContext() }
  context = @audio else return
  for i, note in tune {
    chime(context, frequency(note), context.current_time + seconds_between_notes * F64(i))
  }
}

fn chime(context: AudioContext, pitch: F64, start: F64) {
  tone = OscillatorNode(context, frequency: pitch, type: :triangle)
  volume = GainNode(context)
  volume.gain.set_value_at_time(0.001, start)
  volume.gain.exponential_ramp_to_value_at_time(0.14, start + 0.015)
  volume.gain.exponential_ramp_to_value_at_time(0.001, start + seconds_to_fade)
  tone.connect(volume)
  volume.connect(context.destination)
  tone.start(start)
  tone.stop(start + seconds_to_fade)
}
