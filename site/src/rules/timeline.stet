// Spells that were tried one after another, with the room as it stood between each two.
import ./room { Obstacle, Room }
import ./things { Spell }

pub type Timeline { pub readonly spells: List<Spell>, pub readonly rooms: List<Room> }
  claim @rooms.size == @spells.size + 1
  claim every i in 0..@spells.size { @rooms[i + 1] == @rooms[i].after(@spells[i]) }

pub fn Timeline.new(start: Room) -> Timeline { Timeline { spells: [], rooms: [start] } }

// Tries each spell in turn, and goes on past any that are blocked.
pub fn play(start: Room, spells: [Spell]) -> Timeline {
  claim result.start() == start and result.spells == spells

  var timeline = Timeline(start)
  for spell in spells { timeline.add(spell) }
  timeline
}

pub fn Timeline.add(edit self, spell: Spell) {
  @rooms.push(@end().after(spell))
  @spells.push(spell)
}

pub fn Timeline.remove_last(edit self) {
  proved require not @spells.is_empty()

  _ = @rooms.pop()
  _ = @spells.pop()
}

pub fn Timeline.start(self) -> Room { @rooms[0] }

pub fn Timeline.end(self) -> Room { @rooms[@spells.size] }

// What blocked the spell at this position, if anything did.
pub fn Timeline.obstacle(self, at: Int) -> Obstacle? { @rooms[at].obstacle(@spells[at]) }
