// A steady pour, which aims and tips the jar by itself. One into the other jar leaves the height to
// the person.
import ./contents { Contents }
import ./drop { reach }
import ./grip { Grip }
import ./jar { Jar, outflow_speed }
import ./pose { Pose, steepest_tilt }
import ./shape { Shape }
import ./space { Vector, approach, tick, xy }
import ./surface

// The pour starts as a trickle, and swells. These are the liquid's levels above the lip.
const trickle = 0.45
const full_flow = 1.35

const filling_height = 30.0

// The units a second that are asked of a jar that fills the cup, with its froth. The jar lags
// behind the hand, and so gives about 400.
const filling_rate = 480.0

// The fastest that the jar is tipped, in radians a second.
const tipping_speed = 0.9

// `side` is the sign of the tilt. `seconds` only starts to count once the jar has reached its mark.
pub data SteadyPour { into: Shape, side: F64, seconds: F64 = 0.0 }

// Adjusts the grip for one tick.
pub fn SteadyPour.steer(edit self, edit grip: Grip, jar: Jar) {
  mouth = jar.pose().mouth
  mark = @mark(grip, mouth.y)
  grip.move_to(mark)

  is_at_height = if @into == :cup { mouth.y < mark.y + 1.5 } else { mouth.y > mark.y - 15.0 }
  has_arrived = (mouth.x - mark.x).abs() < 1.5 and is_at_height
  if @seconds > 0.0 or has_arrived { @seconds += tick }

  tilt = if @seconds > 0.0 { @side * @tilt_wanted(jar.contents) } else { 0.0 }
  grip.tip_to(approach(grip.pose.tilt, tilt, tipping_speed * tick))
}

fn SteadyPour.tilt_wanted(self, contents: Contents) -> F64 {
  match @into {
    :jar => tilt_for(contents, (trickle + 0.5 * (@seconds - 1.9)).clamp(trickle, full_flow))
    :cup => least_tilt(tilt => {
      tipped = Jar(Pose { mouth: xy(0.0, filling_height), tilt }, contents)
      tipped.liquid_rate() + tipped.froth_rate() >= filling_rate
    })
  }
}

// Where to hold a mouth that's at `height`, so that both a trickle and the full flow go in.
fn SteadyPour.mark(self, grip: Grip, height: F64) -> Vector {
  match @into {
    :jar => xy(grip.glaze.other().home_x - @lead(height), grip.pose.mouth.y)
    :cup => xy(-@lead(filling_height), filling_height)
  }
}

// How far to the right of the mouth the stream lands.
fn SteadyPour.lead(self, height: F64) -> F64 {
  throw = reach(xy(outflow_speed(0.45), -8.0), height - @into.height / 2.0)
  @side * (pose.radius + throw)
}

// The tilt that puts the liquid at `level`, or the steepest if there's too little to reach that.
pub fn tilt_for(contents: Contents, level: F64) -> F64 {
  least_tilt(tilt => surface.liquid_level(contents, tilt) >= level)
}

fn least_tilt(is_enough: fn(F64) -> Bool) -> F64 {
  var low = 0.0, high = steepest_tilt
  for _ in 0..14 {
    middle = (low + high) / 2.0
    if is_enough(middle) { high = middle } else { low = middle }
  }

  high
}

// At 45 degrees, 7,040 units just reach the lip.
expect tilt_for(Contents(7040), 0.0).to_degrees().is_near(45.0, 0.02)
expect tilt_for(Contents(1), 1.0) == steepest_tilt
