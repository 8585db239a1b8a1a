// A steady pour, which aims and tips the jar by itself and leaves the height to the person.
import ./contents { Contents }
import ./drop { reach }
import ./grip { Grip }
import ./jar { Jar, outflow_speed }
import ./pose { steepest_tilt }
import ./space { approach, tick, xy }
import ./surface

// The pour starts as a trickle, and swells. These are the liquid's levels above the lip.
const trickle = 0.45
const full_flow = 1.35

// The fastest that the jar is tipped, in radians a second.
const tipping_speed = 0.9

// `side` is the sign of the tilt. `seconds` only starts to count once the jar has reached its mark.
pub data SteadyPour { side: F64, seconds: F64 = 0.0 }

// Adjusts the grip for one tick. If `may_aim` is false, the person has taken over the aiming.
pub fn SteadyPour.steer(edit self, edit grip: Grip, jar: Jar, may_aim: Bool) {
  mouth = jar.pose().mouth
  mark = xy(mark_for(grip.glaze.other().home_x, @side, mouth.y), grip.pose.mouth.y)
  if may_aim { grip.move_to(mark) }

  has_arrived = (mouth.x - mark.x).abs() < 1.5 and mouth.y > mark.y - 15.0
  if @seconds > 0.0 or has_arrived or not may_aim { @seconds += tick }

  level = (trickle + 0.5 * (@seconds - 1.9)).clamp(trickle, full_flow)
  tilt = if @seconds > 0.0 { @side * tilt_for(jar.contents, level) } else { 0.0 }
  grip.tip_to(approach(grip.pose.tilt, tilt, tipping_speed * tick))
}

// Where to hold the mouth, so that both a trickle and the full flow land in the jar at `target_x`.
fn mark_for(target_x: F64, side: F64, height: F64) -> F64 {
  throw = reach(xy(outflow_speed(0.45), -8.0), height - pose.height / 2.0)
  target_x - side * (pose.radius + throw)
}

// The tilt that puts the liquid at `level`, or the steepest if there's too little to reach that.
pub fn tilt_for(contents: Contents, level: F64) -> F64 {
  var low = 0.0, high = steepest_tilt
  for _ in 0..14 {
    middle = (low + high) / 2.0
    if surface.liquid_level(contents, middle) < level { low = middle } else { high = middle }
  }

  high
}

// At 45 degrees, 7,040 units just reach the lip.
expect tilt_for(Contents(7040), 0.0).to_degrees().is_near(45.0, 0.02)
expect tilt_for(Contents(1), 1.0) == steepest_tilt
