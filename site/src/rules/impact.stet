// What happens where a falling drop meets a jar.
import ./contents { Portion }
import ./drop { Drop }
import ./jar { Jar }
import ./luck { Purpose }
import ./pose { Pose }
import ./space { side_of, tick, turned_clockwise, xy }
import ./vessel { Vessel }

// Chocolate has to land at this many centimeters a second to splash.
const splashing_speed = 190.0

// The flow over a lip is within this many centimeters of it.
const lip_reach = 4.0

// Whether the drop is still on its way over the lip of this jar. After that it meets the jar that
// it came from as it would any other.
pub fn is_leaving(drop: Drop, jar: Jar, vessel: Vessel) -> Bool {
  drop.source == vessel and (drop.position - jar.lip()).length() < lip_reach
}

// Turns the drop aside if it has hit a wall, and returns whether it has landed in the jar.
pub fn meet(edit drop: Drop, jar: Jar) -> Bool {
  claim drop.portion == old drop.portion and drop.pour == old drop.pour

  (place, shape) = (jar.pose(), jar.shape)
  if (drop.position - place.mouth).length() > 2.0 * shape.height { return false }
  here = place.to_jar(drop.position)
  if here.y > 0.0 { return false }

  // A drop and a wall can cross in one tick, so go by the side that it came from.
  before = jar.last_pose.to_jar(drop.position - drop.velocity * tick)
  is_inside = before.x.abs() < shape.mid_wall() and before.y > -shape.height
  if is_inside {
    if here.x.abs() > shape.radius {
      run_down_wall(edit drop, place, side_of(here.x) * (shape.radius - 0.2))
    }

    return here.y <= -shape.depth or is_under_surface(drop, jar)
  }

  if here.x.abs() < shape.outer_radius() and here.y > -shape.height {
    run_down_wall(edit drop, place, side_of(before.x) * (shape.outer_radius() + 0.2))
  }

  false
}

// Liquid plunges through the head, but froth settles on top of it.
fn is_under_surface(drop: Drop, jar: Jar) -> Bool {
  level = if drop.form == :clump { jar.froth_level() } else { jar.liquid_level() }
  (drop.position - jar.lip()).dot(jar.surface_normal()) <= level
}

// The wall takes most of a drop's speed, so a pour down the side raises little froth.
fn run_down_wall(edit drop: Drop, place: Pose, wall_x: F64) {
  down = turned_clockwise(xy(0.0, -1.0), place.tilt)
  drop.position = place.to_room(xy(wall_x, place.to_jar(drop.position).y))
  drop.velocity = down * (0.3 * drop.velocity.dot(down))
}

// Now and then a hard landing throws one unit of the drop back up. A thick head smothers that.
pub fn splash(drop: Drop, head_thickness: F64, now: Int) -> Drop? {
  claim if result is some(bead) {
    bead.portion == Portion { liquid: 1 } and drop.portion.liquid > 1 and bead.pour == drop.pour
  }

  speed = drop.velocity.length()
  likelihood = (speed - splashing_speed) / 300.0 - head_thickness / 12.0
  if drop.portion.liquid <= 1 or Purpose.splashing.chance(drop.born) >= likelihood { return none }

  rebound =
    xy(0.16 * Purpose.splash_x.scatter(drop.born), 0.18 + 0.24 * Purpose.splash_y.chance(drop.born))
  Drop {
    portion: Portion { liquid: 1 },
    form: :bead,
    position: drop.position - drop.velocity * tick,
    velocity: rebound * speed,
    born: now,
    pour: drop.pour,
  }
}
