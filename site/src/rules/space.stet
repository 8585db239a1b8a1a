// The room is measured in centimeters, from the middle of the floor, with y pointing up.
import vectors

pub type Vector = vectors.Vec2<F64>

pub const ticks_per_second = 120

// The seconds in a tick.
pub const tick = 1.0 / F64(ticks_per_second)

// This is about half of the real figure, so that there's time to watch the stream fall.
pub const gravity = 520.0

pub fn xy(x: F64, y: F64) -> Vector { Vector { x, y } }

pub fn turned_clockwise(vector: Vector, angle: F64) -> Vector {
  vector.rotate(xy(angle.cos(), -angle.sin()))
}

// Returns -1 for a negative number, and otherwise 1. Unlike `sign`, it picks a side for zero.
pub fn side_of(value: F64) -> F64 {
  if value < 0.0 { -1.0 } else { 1.0 }
}

// Moves `value` toward `goal`, by no more than `limit`.
pub fn approach(value: F64, goal: F64, limit: F64) -> F64 {
  value + (goal - value).clamp(-limit, limit)
}
