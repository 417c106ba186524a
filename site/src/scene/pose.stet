// Where each thing is drawn, in a picture that's 960 wide and 560 high.
import ../rules/room { Room }
import ../rules/things { Thing }
import ./blend { Point, mix }

pub data Extent { width: F64, height: F64 }

// The middle of its foot, when it isn't put away.
table home(thing: Thing) -> Point {
  :shoe     => Point { x: 268, y: 526 }
  :wool     => Point { x: 800, y: 160 }
  :cup      => Point { x: 548, y: 322 }
  :candle   => Point { x: 664, y: 160 }
  :umbrella => Point { x: 810, y: 340 }
  :cat      => Point { x: 306, y: 276 }
  :box      => Point { x: 432, y: 536 }
  :basket   => Point { x: 606, y: 538 }
  :trunk    => Point { x: 818, y: 540 }
}

// The most room that it takes, whether it's on or off.
pub table extent(thing: Thing) -> Extent {
  :shoe     => Extent { width: 140, height: 84 }
  :wool     => Extent { width: 128, height: 72 }
  :cup      => Extent { width: 104, height: 74 }
  :candle   => Extent { width: 88, height: 100 }
  :umbrella => Extent { width: 130, height: 128 }
  :cat      => Extent { width: 124, height: 96 }
  :box      => Extent { width: 134, height: 80 }
  :basket   => Extent { width: 162, height: 116 }
  :trunk    => Extent { width: 198, height: 134 }
}

pub table rim_height(container: Thing) -> F64 {
  :box    => 62
  :basket => 80
  else    => 96
}

// `on` runs from 0 for off to 1 for on.
pub data Pose { at: Point, scale: F64, on: F64, is_hidden: Bool }

pub fn pose(thing: Thing, room: Room) -> Pose {
  on = if room.is_on(thing) { 1.0 } else { 0.0 }
  holder = room.holder(thing) else return Pose { at: home(thing), scale: 1, on, is_hidden: false }
  nested(thing, on, holder, if room.is_on(holder) { 1.0 } else { 0.0 })
}

// A thing shrinks to fit its container. It peeps over the rim, and ducks as the lid comes down.
fn nested(thing: Thing, on: F64, holder: Thing, open: F64) -> Pose {
  base = home(holder)
  depth = rim_height(holder)
  scale = min(0.9, 0.8 * extent(holder).width / extent(thing).width)
  Pose {
    at: Point { x: base.x, y: base.y - mix(4, depth - 6.0, open) },
    scale: mix(min(scale, (depth - 8.0) / extent(thing).height), scale, open),
    on,
    is_hidden: open == 0.0,
  }
}
