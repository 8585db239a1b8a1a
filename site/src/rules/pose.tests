import math { pi }

fn is_near(a: Vector, b: Vector) -> Bool { (a - b).length() < 1e-9 }

test "a jar tips about the lip that it pours from" {
  right = Pose { mouth: xy(10.0, 50.0), tilt: pi / 2.0 }
  expect is_near(right.lip(1.0), xy(18.0, 50.0))
  expect is_near(right.lip(-1.0), xy(18.0, 66.0))
  expect is_near(right.to_room(xy(8.0, -19.0)), xy(-1.0, 50.0))

  left = Pose { mouth: xy(10.0, 50.0), tilt: -pi / 2.0 }
  expect is_near(left.lip(-1.0), xy(2.0, 50.0))
  expect is_near(left.lip(1.0), xy(2.0, 66.0))
}

type Centimeters = Int where -60 <= it <= 60
type Degrees = Int where -112 <= it <= 112

fn pose_at(x: Centimeters, y: Centimeters, tilt: Degrees) -> Pose {
  Pose { mouth: xy(F64(x), F64(y)), tilt: F64(tilt).to_radians() }
}

test "to_jar undoes to_room" (x: Centimeters, y: Centimeters, tilt: Degrees) {
  pose = pose_at(x, y, tilt)
  expect is_near(pose.to_jar(pose.to_room(xy(3.0, -7.0))), xy(3.0, -7.0))
}

test "a cleared jar is never in the floor or the other jar" (
  x: Centimeters,
  y: Centimeters,
  tilt: Degrees,
) {
  pose = pose_at(x, y, tilt).clear_of(15.0)
  other = Pose.standing_at(15.0)
  for across in -9..=9 {
    for down in 0..=20 {
      point = pose.to_room(xy(F64(across), -F64(down)))
      expect point.y >= 0.0 and not other.covers(point)
    }
  }
}

test "a jar that's already clear stays where it is" {
  expect is_near(Pose.standing_at(-15.0).clear_of(15.0).mouth, xy(-15.0, height))
  expect pose_at(15, 60, 40).clear_of(15.0) == pose_at(15, 60, 40)
}
