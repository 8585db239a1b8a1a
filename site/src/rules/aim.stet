// Where a moderate stream from a held jar would go.
import ./drop { reach }
import ./grip { Grip }
import ./jar { outflow_speed }
import ./pose { Pose }
import ./space { Vector, xy }

pub data Aim { lip: Vector, velocity: Vector, target_x: F64 }

// `place` is where the jar is, which may be higher than it's held if it rests over the other.
pub fn Aim.new(held: Grip, place: Pose) -> Aim {
  side = held.tipping_side()
  velocity = xy(side * outflow_speed(0.8), -8.0)
  Aim { lip: place.lip(side), velocity, target_x: held.glaze.other().home_x }
}

pub fn Aim.point_at_height(self, y: F64) -> Vector { xy(@lip.x + reach(@velocity, @lip.y - y), y) }

// The margin leaves room for a stream that's thinner or thicker.
pub fn Aim.is_true(self) -> Bool {
  @lip.y > pose.height and (@point_at_height(pose.height).x - @target_x).abs() < pose.radius - 2.0
}

fn aim_from(x: F64, y: F64) -> Aim {
  place = Pose { mouth: xy(x, y) }
  Aim(Grip { glaze: :red, pose: place }, place)
}

test "the higher the jar, the further back it has to be" {
  // The lip is 8 cm from the mouth. The stream goes 4 cm on the way down from 30, and 13 from 120.
  expect aim_from(6.0, 30.0).is_true() and not aim_from(6.0, 120.0).is_true()
  expect aim_from(-8.0, 120.0).is_true() and not aim_from(-8.0, 30.0).is_true()
}

test "a jar that's straight above the other would miss it" {
  expect not aim_from(15.0, 70.0).is_true()
}
