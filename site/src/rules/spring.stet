// A number with momentum, for anything that glides, sloshes or wobbles.
import ./space { tick }

pub data Spring { value: F64 = 0.0, speed: F64 = 0.0 }

// Moves on by a tick. `frequency` is in radians a second. With a `damping` of 1 the spring glides
// to its goal, and with less it overshoots and rings.
pub fn Spring.pull(edit self, goal: F64, frequency: F64, damping: F64) {
  acceleration = frequency * (frequency * (goal - @value) - 2.0 * damping * @speed)
  @speed += acceleration * tick
  @value += @speed * tick
}
