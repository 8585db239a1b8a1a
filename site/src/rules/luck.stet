// Numbers that look random, but are always the same for the same seed.
import shading

const rolls_per_seed = 16

// A number from 0 up to 1. To get several unrelated ones from a seed, give each its own `roll`.
pub fn chance(seed: Int, roll: Int = 0) -> F64 { F64(shading.random(seed * rolls_per_seed + roll)) }

// The same, from -1 up to 1.
pub fn scatter(seed: Int, roll: Int = 0) -> F64 { 2.0 * chance(seed, roll: roll) - 1.0 }

// Everything whose seed is a tick, either the present one or that at which a drop was born. They
// share their seeds, so each has its own roll. Changing a roll changes the figures or the picture.
pub table Purpose | roll: Int {
  drop_size       | 0
  bead_kick_x     | 1
  bead_kick_y     | 2
  beads_joining   | 3
  splashing       | 4
  splash_x        | 5
  splash_y        | 6
  head_sway       | 7
  head_stretch    | 8
  plink_silence   | 9
  plink_loudness  | 10
  plink_pitch     | 11
  plink_delay     | 12
}

pub fn Purpose.chance(self, tick: Int) -> F64 { chance(tick, roll: @roll) }

pub fn Purpose.scatter(self, tick: Int) -> F64 { scatter(tick, roll: @roll) }

test "no two purposes share a roll, and none reaches into the next tick's" {
  rolls = Purpose.all.map(purpose => purpose.roll)
  expect Set.of(rolls).size == rolls.size and rolls.all(roll => 0 <= roll < rolls_per_seed)
}
