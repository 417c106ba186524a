// What the picture of the room is showing, and the clock that moves it.
import ../rules/room { Room }
import ../rules/things { Spell }
import ../rules/tunes { blocked_tune, tune }
import ../scene/frame { Frame }
import ./sound

// A hidden tab gets no frames. Limiting the gap between two means that no spell goes unseen.
const longest_gap_ms = 250.0

pub var frame = Frame { before: Room() }
pub var is_paused = false

pub fn set_paused(paused: Bool) { @is_paused = paused }

pub fn show(room: Room, hour: F64) {
  @frame = Frame { before: room, hour_before: hour, hour_after: hour }
  @is_paused = false
}

// Acts out one spell, from where the last one ends, and moves the clock to `hour`.
pub fn perform(spell: Spell, hour: F64, length: Duration) {
  @frame = Frame { before: @frame.after(), spell, hour_before: @frame.hour_after, hour_after: hour }
  sound.play(if @frame.obstacle() is none { tune(spell) } else { blocked_tune })

  // Someone who has asked for less motion sees just the room before and the room after.
  is_still = Window.matches_media("(prefers-reduced-motion: reduce)")
  var last = await Window.next_frame()
  var progress = 0.0
  while progress < 1.0 {
    now = await Window.next_frame()
    gap = if @is_paused { 0.0 } else { min(now - last, longest_gap_ms) }
    last = now
    progress = min(progress + gap / F64(length.ms()), 1.0)
    @frame.progress = if is_still { progress.round() } else { progress }
  }
}

// On a phone, the buttons that start things are a long way below the room.
pub fn bring_into_view() { Window.scroll_into_view("room") }
