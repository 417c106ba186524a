// What the clock goes by while a plan is acted out.
import ./afternoon { Afternoon }
import ./tangle { Tangle, is_clear_at_noon }
import ./timeline { Timeline }

// How many spells each room of the attempt is from noon.
pub fn distances(afternoon: Afternoon, attempt: Timeline) -> List<Int> {
  proved require attempt.start() == afternoon.dusk()
  claim never panics
  claim result.size == attempt.rooms.size and result[0] == afternoon.spells().size

  // So the clock only shows noon when the room is as it was at noon.
  claim every at, distance in result {
    distance >= 0 and (distance == 0) == (attempt.rooms[at] == afternoon.noon())
  }

  // A spell that works moves it by one, and a blocked one doesn't move it.
  claim every at, spell in attempt.spells {
    (result[at + 1] - result[at]).abs() == if attempt.rooms[at].allows(spell) { 1 } else { 0 }
  }

  var tangle = Tangle(afternoon)
  var found: List<Int> = [tangle.spells.size]
  for at, spell in attempt.spells {
    invariant tangle.room == attempt.rooms[at] and identical(tangle.afternoon, afternoon)
    invariant found.size == at + 1 and found[at] == tangle.spells.size

    tangle.apply(spell, attempt.obstacle(at))
    proof is_clear_at_noon(tangle)
    found.push(tangle.spells.size)
  }

  found
}
