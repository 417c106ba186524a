// The round that's being played, and what each of the player's choices in it sets going.
import extra/sortable
import ../rules/round { Phase, Round }
import ../rules/things { Spell }
import ../rules/tunes { winning_tune }
import ./acting
import ./replays
import ./saved
import ./sound
import ./stage

pub var round: Round? = none

pub fn begin(fresh: Round) {
  @round = fresh
  settle()
}

pub fn end() {
  @round = none
  settle()
}

// Ends the phase `from`, if the round is still there, and starts the next.
pub fn move_on(from: Phase) {
  has_moved = if edit @round is some(current) { current.move_on(from) } else { false }
  if not has_moved { return }
  settle()
  if from == :ready { perform_afternoon() }
  if from == :planning { perform_plan() }
  if from == :casting { reward() }
}

fn reward() {
  current = @round else return
  if not current.is_won() { return }
  if current.day() is some(day) { saved.record(day, current.stars()) }
  sound.play(winning_tune)
}

// Only the afternoon pauses, since it's the one thing that can't be seen again.
pub fn pause() {
  if @round?.phase == :watching { stage.set_paused(true) }
}

pub fn write(spell: Spell) {
  if edit @round is some(current) { current.write(spell) }
}

pub fn strike_out(id: Int) {
  if edit @round is some(current) { current.revise(current.lines.filter(line => line.id != id)) }
}

pub fn reorder(move: sortable.Move<Int>) {
  if edit @round is some(current) {
    var lines = copy current.lines
    move.apply(edit lines, line => line.id)
    current.revise(lines)
  }
}

action perform_afternoon() {
  restart if running

  current = @round else return
  stage.bring_into_view()
  await acting.perform_afternoon(current.afternoon)
  move_on(:watching)
}

action perform_plan() {
  restart if running

  current = @round else return
  stage.bring_into_view()
  await acting.perform_attempt(current.afternoon, current.attempt())
  move_on(:casting)
}

// Stops whatever is being acted out, and shows the room that suits the phase.
fn settle() {
  perform_afternoon.stop()
  perform_plan.stop()
  replays.stop()
  current = @round else return
  afternoon = current.afternoon
  match current.phase {
    :ready | :watching => acting.show_noon(afternoon.noon())
    :planning | :casting => acting.show_end(afternoon, afternoon.attempt([]))
    :reviewing => acting.show_end(afternoon, current.attempt())
  }
}
