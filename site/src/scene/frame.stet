// An instant in the room, which may be partway through a spell.
import ../rules/room { Obstacle, Room }
import ../rules/things { Spell }
import ./blend { mix, ramp }

// `progress` runs from 0 to 1. Hours count from noon, and dusk is at 6.
pub data Frame {
  before: Room,
  spell: Spell? = none,
  progress: F64 = 0,
  hour_before: F64 = 0,
  hour_after: F64 = 0,
}

pub fn Frame.after(self) -> Room {
  spell = @spell else return @before
  @before.after(spell)
}

pub fn Frame.obstacle(self) -> Obstacle? { @before.obstacle(try @spell) }

// How far the spell has taken effect. The time before that is for the sparks to reach their mark,
// and the time after it is for the player to see what happened.
pub fn Frame.effect(self) -> F64 { ramp(@progress, 0.22, 0.72) }

pub fn Frame.hour(self) -> F64 { mix(@hour_before, @hour_after, @effect()) }

// The room that the picture is closest to.
pub fn Frame.room(self) -> Room {
  if @effect() < 0.5 { @before } else { @after() }
}
