// What's drawn over the room while a spell is cast: its sparks, and whatever blocks it.
import math { tau }
import ../rules/room { Obstacle, Room }
import ../rules/things { Thing }
import ./apprentice { wand_tip }
import ./blend { Point, lob, ramp }
import ./frame { Frame }
import ./picture { Picture }
import ./pose { extent, pose }

const trail_sparks = 9
const burst_sparks = 12

// The thing itself if it can be seen, or else the container that hides it.
fn outermost_seen(thing: Thing, room: Room) -> Thing {
  var seen = thing
  while not room.is_in_sight(seen) {
    seen = room.holder(seen) else panic("only a container can hide a thing")
  }

  seen
}

data Circle { center: Point, radius: F64 }

fn circle_round(thing: Thing, frame: Frame) -> Circle {
  seen = outermost_seen(thing, frame.before)
  now = pose(seen, frame)
  size = extent(seen)
  Circle {
    center: Point { x: now.at.x, y: now.at.y - size.height * now.scale / 2.0 },
    radius: max(size.width, size.height) * now.scale / 2.0 + 12.0,
  }
}

// A glow behind the thing that a spell is cast on, which tells the eye where to look.
pub view Halo(thing: Thing, frame: Frame) {
  Circle { center, radius } = circle_round(thing, frame)

  <circle cx={center.x} cy={center.y} r={radius * 1.6} fill="url(#aura)"/>
}

pub view Sparks(thing: Thing, frame: Frame) {
  Circle { center, radius } = circle_round(thing, frame)

  for i in 0..trail_sparks {
    delay = F64(i) * 0.018
    flown = ramp(frame.progress, 0.03 + delay, 0.24 + delay)
    if 0.0 < flown < 1.0 {
      <Spark at={lob(wand_tip, center, 40, flown)} size={1.7 - F64(i) * 0.14}/>
    }
  }

  spread = ramp(frame.progress, 0.2, 0.9)

  if 0.0 < spread < 1.0 and frame.obstacle() is none {
    for i in 0..burst_sparks {
      angle = tau * F64(i) / F64(burst_sparks) + spread * 1.4
      reach = radius * (0.6 + spread * if i % 2 == 0 { 0.7 } else { 0.4 })
      at = Point { x: center.x + reach * angle.cos(), y: center.y + reach * angle.sin() }
      <Spark at={at} size={4.6 * spread * (1.0 - spread)}/>
    }
  }
}

// Stars that wink all over the room for a few seconds, when it's been put right.
pub view Twinkles() {
  // Steps that share no factor with the room's size scatter them evenly.
  for i in 0..28 {
    <g transform="translate({40 + i * 337 % 890} {40 + i * 191 % 470})" pointer-events="none">
      <g class="twinkle" style.animation-delay="{i * 47}ms">
        <Spark at={Point { x: 0, y: 0 }} size={1.0}/>
      </g>
    </g>
  }
}

view Spark(at: Point, size: F64) {
  <path
    class="spark"
    d="M0 -10 Q1 -1 10 0 Q1 1 0 10 Q-1 1 -10 0 Q-1 -1 0 -10 Z"
    transform="translate({at.x.to_fixed(1)} {at.y.to_fixed(1)}) scale({size.to_fixed(2)})"
    fill="#fff3b0"
    stroke="#e2a93b"
    stroke-width="0.8"
  />
}

table culprit(obstacle: Obstacle) -> Thing {
  :inside(_, thing) or :already(thing, _) or :shut(thing) or :left_on(thing) => thing
  :occupied(_, thing) or :too_big(_, thing) or :not_there(_, thing)          => thing
}

// A ring round what's in the way. If a lid hides the thing that's wanted, a bubble shows it.
pub view Blockage(obstacle: Obstacle, subject: Thing, frame: Frame) {
  room = frame.before
  Circle { center, radius } = circle_round(culprit(obstacle), frame)

  <g
    class="blockage"
    data-culprit={outermost_seen(culprit(obstacle), room).name}
    transform="translate({center.x} {center.y})"
  >
    <circle r={radius} fill="none" stroke="#fff8e6" stroke-width="10"/>
    <circle r={radius} fill="#e5392b" fill-opacity="0.14" stroke="#e5392b" stroke-width="5"/>
    <g transform="translate({radius * 0.72} {radius * -0.72})">
      <circle r="19" fill="#e5392b" stroke="#fff8e6" stroke-width="3"/>
      <path d="M-7 -7 L7 7 M7 -7 L-7 7" stroke="white" stroke-width="5" stroke-linecap="round"/>
    </g>
  </g>
  if not room.is_in_sight(subject) {
    <Bubble thing={subject} is_on={room.is_on(subject)} over={circle_round(subject, frame)}/>
  }
}

view Bubble(thing: Thing, is_on: Bool, over: Circle) {
  <g
    class="bubble"
    data-hidden={thing.name}
    transform="translate({over.center.x} {over.center.y - over.radius - 36.0})"
  >
    <path d="M-14 46 A48 48 0 1 1 14 46 L0 72 Z" class="inked" fill="#fff8e6"/>
    <svg x="-38" y="-40" width="76" height="76" overflow="visible">
      <Picture thing={thing} is_on={is_on}/>
    </svg>
  </g>
}
