// Sums for moving smoothly from one value to another.

pub data Point { x: F64, y: F64 }

pub fn mix(from: F64, to: F64, amount: F64) -> F64 { from + (to - from) * amount }

// Rises gently from 0 to 1 as `progress` goes from `start` to `end`.
pub fn ramp(progress: F64, start: F64, end: F64) -> F64 {
  part = ((progress - start) / (end - start)).clamp(0.0, 1.0)
  part * part * (3.0 - 2.0 * part)
}

// A path that leaves straight up and lands straight down, so that it clears a container's rim.
pub fn lob(from: Point, to: Point, lift: F64, amount: F64) -> Point {
  top = min(from.y, to.y) - lift
  rest = 1.0 - amount
  Point {
    x: mix(from.x, to.x, ramp(amount, 0.0, 1.0)),
    y: from.y * rest * rest * rest + top * 3.0 * rest * amount + to.y * amount * amount * amount,
  }
}
