// A hold on one of the jars: how far it can go, and the bead that tips it.
import math { pi, tau }
import ./glaze { Glaze }
import ./pose { Pose, steepest_tilt }
import ./shape { Shape }
import ./space { Vector, side_of, xy }

// The limits of the arm's reach, for the middle of the jar's mouth.
pub const highest = 120.0
pub const widest = 45.0

// The bead hangs on a cord, this far below the mouth.
pub const bead_drop = Shape.jar.height + 5.5

// The jar that's being held, and where it's wanted.
pub data Grip { glaze: Glaze, pose: Pose }

pub fn Grip.move_to(edit self, mouth: Vector) {
  @pose.mouth = xy(mouth.x.clamp(-widest, widest), mouth.y.clamp(Shape.jar.height, highest))
}

pub fn Grip.tip_to(edit self, tilt: F64) { @pose.tilt = tilt.clamp(-steepest_tilt, steepest_tilt) }

// Whether the two differ by less than a pixel of the pointer or the wheel can make them. A grip
// that's under a still pointer is worked out afresh in each frame, and so isn't exactly the same.
pub fn Grip.is_near(self, other: Grip) -> Bool {
  @glaze == other.glaze
    and (@pose.mouth - other.pose.mouth).length() < 0.01
    and @pose.tilt.is_near(other.pose.tilt, 0.0002)
}

// Whether the jar is low enough that letting go puts it down.
pub fn Grip.is_grounded(self) -> Bool { @pose.mouth.y < Shape.jar.height + 4.0 }

// The sign of a tilt that pours toward the other jar.
pub fn Grip.pouring_side(self) -> F64 { side_of(@glaze.other().home_x - @pose.mouth.x) }

// The sign of the tilt if it's tipped further. A jar never quite comes back to upright, so one
// that's nearly there tips toward the other.
pub fn Grip.tipping_side(self) -> F64 {
  if @pose.tilt.abs() > 0.1 { @pose.tilt.sign() } else { @pouring_side() }
}

pub fn bead_of(jar: Pose) -> Vector { jar.to_room(xy(0.0, -bead_drop)) }

// Tips the jar so that its bead swings toward `point`. The foot goes one way, and it pours the
// other.
pub fn Grip.swing_bead_to(edit self, point: Vector) {
  from_mouth = point - @pose.mouth

  // A jar that's well tipped keeps its side, so that passing over the top can't flip it.
  side = if @pose.tilt.abs() > 0.4 { side_of(@pose.tilt) } else { -side_of(from_mouth.x) }
  angle = (Shape.jar.radius - side * from_mouth.x).atan2(-from_mouth.y)
  unwrapped = if angle < -pi / 2.0 { angle + tau } else { angle }
  @tip_to(side * max(unwrapped - Shape.jar.radius.atan2(bead_drop), 0.0))
}

test "pulling the bead to where a tilt would put it gives that tilt" {
  tilt = each(-1.9, -0.7, -0.1, 0.0, 0.1, 0.7, 1.9)
  var grip = Grip { glaze: :red, pose: Pose { mouth: xy(5.0, 70.0) } }
  grip.swing_bead_to(bead_of(Pose { ..grip.pose, tilt }))
  expect grip.pose.tilt.is_near(tilt, 1e-9)
}

test "pulling the bead over the top doesn't flip the jar" {
  var grip = Grip { glaze: :red, pose: Pose { mouth: xy(0.0, 70.0), tilt: 1.5 } }
  grip.swing_bead_to(xy(20.0, 100.0))
  expect grip.pose.tilt == steepest_tilt
}
