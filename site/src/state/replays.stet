// What the room can act out once a round's verdict is in.
import ../rules/round { Round }
import ./acting
import ./stage

// How long the room stays as a replay leaves it.
const lingering = 2s

// Acts out one step of the plan again.
pub action replay(round: Round, at: Int) {
  restart if running

  demonstrate.stop()
  acting.drop_cue()
  stage.bring_into_view()
  await acting.perform_step(round.afternoon, round.attempt(), at)
  await return_to_outcome(round)
}

// Acts out the diagram's steps, which are a way to win.
pub action demonstrate(round: Round) {
  restart if running

  if round.phase != :reviewing { panic("the answer is only shown with a verdict") }
  replay.stop()
  stage.bring_into_view()
  solution = round.review().solution()
  await acting.perform_attempt(round.afternoon, round.afternoon.attempt(solution))
  await return_to_outcome(round)
}

fn return_to_outcome(round: Round) {
  await sleep(lingering)
  acting.show_end(round.afternoon, round.attempt())
}

pub fn stop() {
  replay.stop()
  demonstrate.stop()
}
