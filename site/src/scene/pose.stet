// Where each thing is drawn, in a picture that's 960 wide and 560 high.
import ../rules/things { Thing }
import ./blend { Point, lob, mix, ramp }
import ./frame { Frame }

pub data Extent { width: F64, height: F64 }

// The middle of its foot, when it isn't put away.
table home(thing: Thing) -> Point {
  :shoe     => Point { x: 268, y: 526 }
  :wool     => Point { x: 800, y: 160 }
  :cup      => Point { x: 548, y: 322 }
  :candle   => Point { x: 664, y: 160 }
  :umbrella => Point { x: 810, y: 340 }
  :cat      => Point { x: 306, y: 276 }
  :box      => Point { x: 432, y: 536 }
  :basket   => Point { x: 606, y: 538 }
  :trunk    => Point { x: 818, y: 540 }
}

// The most room that it takes, whether it's on or off.
pub table extent(thing: Thing) -> Extent {
  :shoe     => Extent { width: 140, height: 84 }
  :wool     => Extent { width: 128, height: 72 }
  :cup      => Extent { width: 104, height: 74 }
  :candle   => Extent { width: 88, height: 100 }
  :umbrella => Extent { width: 130, height: 128 }
  :cat      => Extent { width: 124, height: 96 }
  :box      => Extent { width: 134, height: 80 }
  :basket   => Extent { width: 162, height: 116 }
  :trunk    => Extent { width: 198, height: 134 }
}

pub table rim_height(container: Thing) -> F64 {
  :box    => 62
  :basket => 80
  else    => 96
}

// `on` runs from 0 for off to 1 for on.
pub data Pose { at: Point, scale: F64, on: F64, is_hidden: Bool }

pub fn pose(thing: Thing, frame: Frame) -> Pose {
  from = resting(thing, frame.before.holder(thing), frame)
  to = resting(thing, frame.after().holder(thing), frame)
  if from == to { return to }
  amount = frame.effect()
  Pose { ..to, at: lob(from.at, to.at, 100, amount), scale: mix(from.scale, to.scale, amount) }
}

fn how_far_on(thing: Thing, frame: Frame) -> F64 {
  from = if frame.before.is_on(thing) { 1.0 } else { 0.0 }
  to = if frame.after().is_on(thing) { 1.0 } else { 0.0 }
  mix(from, to, frame.effect())
}

// A thing shrinks to fit its container. It peeps over the rim, and ducks as the lid comes down.
fn resting(thing: Thing, holder: Thing?, frame: Frame) -> Pose {
  on = how_far_on(thing, frame)
  container = holder else return Pose { at: home(thing), scale: 1, on, is_hidden: false }
  risen = ramp(how_far_on(container, frame), 0.35, 1.0)
  depth = rim_height(container)
  peeping = min(0.9, 0.8 * extent(container).width / extent(thing).width)
  ducking = min(peeping, (depth - 8.0) / extent(thing).height)
  Pose {
    at: Point { x: home(container).x, y: home(container).y - mix(4, depth - 8.0, risen) },
    scale: mix(ducking, peeping, risen),
    on,
    is_hidden: risen == 0.0,
  }
}
