// What the browser remembers between visits.
import storage
import ../rules/round { Stars }
import ../rules/scores { Scores }
import ../rules/week { Day }

live scores_slot = storage.slot("undo-the-afternoon.scores", Scores())
live sound_slot = storage.slot("undo-the-afternoon.sound", true)

pub live scores = @scores_slot.value
pub live has_sound = @sound_slot.value

pub fn toggle_sound() { @sound_slot.set(not @has_sound) }

pub fn record(day: Day, stars: Stars) { @scores_slot.change(it => it.record(day, stars)) }
