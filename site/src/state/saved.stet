// What the browser remembers between visits.
import storage
import ../rules/round { Stars }
import ../rules/scores { Scores }
import ../rules/week { Day }

live scores_slot = storage.slot("undo-the-afternoon.scores", Scores())

pub live scores = @scores_slot.value

pub fn record(day: Day, stars: Stars) {
  if stars > 0 { @scores_slot.change(it => it.record(day, stars)) }
}
