// Where a jar is, and how it's tipped.
import ./shape { Shape }
import ./space { Vector, side_of, turned_clockwise, xy }

const radius = Shape.jar.radius
const outer_radius = Shape.jar.outer_radius()
const height = Shape.jar.height

// A jar that's tipped this far, in radians, empties completely.
pub const steepest_tilt = 1.95

// A jar tips about its lower lip, so that tipping doesn't spoil its aim. `mouth` is where the
// middle of its mouth would be if it were upright, and a positive `tilt` pours to the right.
pub data Pose { mouth: Vector, tilt: F64 = 0.0 }

pub fn Pose.standing_at(x: F64) -> Pose { Pose { mouth: xy(x, height) } }

// Takes a point of the jar, measured from the middle of its mouth, to its place in the room.
pub fn Pose.to_room(self, point: Vector) -> Vector {
  pivot = xy(side_of(@tilt) * radius, 0.0)
  @mouth + pivot + turned_clockwise(point - pivot, @tilt)
}

pub fn Pose.to_jar(self, point: Vector) -> Vector {
  pivot = xy(side_of(@tilt) * radius, 0.0)
  pivot + turned_clockwise(point - @mouth - pivot, -@tilt)
}

// `side` is -1 for the left lip, and 1 for the right.
pub fn Pose.lip(self, side: F64) -> Vector { @to_room(xy(side * radius, 0.0)) }

pub fn Pose.corners(self) -> List<Vector> {
  [
    @to_room(xy(-outer_radius, 0.0)),
    @to_room(xy(-outer_radius, -height)),
    @to_room(xy(outer_radius, -height)),
    @to_room(xy(outer_radius, 0.0)),
  ]
}

// Whether a point of the room is on the jar, or within `margin` of it.
pub fn Pose.covers(self, point: Vector, margin: F64 = 0.0) -> Bool {
  local = @to_jar(point)
  local.x.abs() <= outer_radius + margin and -height - margin <= local.y <= margin
}

// A carried jar rides over the standing one as if over a hill, with a flat top and steep sides.
const hill_top = height + 3.0
const hill_radius = outer_radius + 1.0
const hill_slope = 2.5

// Raises the pose as far as it takes to clear the floor, and a jar that stands at `other_x`.
pub fn Pose.clear_of(self, other_x: F64) -> Pose {
  corners = @corners()
  var lift = 0.0
  for i, corner in corners {
    from_top = max((corner.x - other_x).abs() - hill_radius, 0.0)
    lift = max(lift, max(hill_top - hill_slope * from_top, 0.0) - corner.y)

    // A shoulder of the hill can also poke through the edge between two corners.
    next = corners[(i + 1) % corners.size]
    for shoulder in [other_x - hill_radius, other_x + hill_radius] {
      if (corner.x < shoulder) == (next.x < shoulder) { continue }
      crossing = corner.mix(next, (shoulder - corner.x) / (next.x - corner.x))
      lift = max(lift, hill_top - crossing.y)
    }
  }

  Pose { ..self, mouth: @mouth + xy(0.0, lift) }
}
