part of round

// Everything that the page can do to a round.
pub type Move = move_on(from: Phase) | write(spell: Spell) | revise(ids: List<Int>)

// The diagram gives the answer away, so whatever a player does after seeing it earns one star at
// most. This plays those moves for the prover, and nothing calls it.
pub fn hindsight_earns_one_star(round: Round, moves: [Move]) -> Bool {
  claim result

  var later = copy round
  if not later.move_on(:reviewing) { return true }
  for move in moves {
    invariant later.tries >= if later.phase == :planning { 1 } else { 2 }

    match move {
      :move_on(from) => _ = later.move_on(from)
      :write(spell) => later.write(spell)
      :revise(ids) => {
        kept = later.lines.filter(line => ids.has(line.id))
        later.revise(kept.sorted_by(line => ids.find(line.id) else 0))
      }
    }
  }

  later.phase != :reviewing or later.stars() <= 1
}
