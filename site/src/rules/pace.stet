// A jar follows its goal on a spring, and would leap to one that's far off. So a jar that's sent
// somewhere heads for a point a little way ahead, which keeps it to a steady pace.
import ./glaze { Glaze }
import ./jar { Jar }
import ./pose { Pose }
import ./space { approach, xy }

// How far ahead that point may be, in centimeters and radians.
data Pace { x: F64, y: F64, tilt: F64 }

const in_hand = Pace { x: 7.0, y: 14.0, tilt: 0.5 }
const homeward = Pace { x: 9.0, y: 20.0, tilt: 0.6 }

fn Pace.ahead(self, here: Pose, goal: Pose) -> Pose {
  x = approach(here.mouth.x, goal.mouth.x, @x)
  y = approach(here.mouth.y, goal.mouth.y, @y)
  Pose { mouth: xy(x, y), tilt: approach(here.tilt, goal.tilt, @tilt) }
}

pub fn way_to(jar: Jar, goal: Pose) -> Pose { in_hand.ahead(jar.pose(), goal) }

// A jar that's put down is righted first, so that it doesn't pour on the way.
pub fn way_home(jar: Jar, glaze: Glaze) -> Pose {
  here = jar.pose()
  next = homeward.ahead(here, glaze.home())
  is_running = jar.froth_level() > 0.0 and here.tilt.abs() > 0.2
  if is_running { Pose { ..here, tilt: next.tilt } } else { next }
}
