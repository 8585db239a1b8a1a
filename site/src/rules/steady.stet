// A steady pour, which aims and tips the jar by itself. Pour steers one across to the other jar,
// and leaves the height to the person. Fill the cup steers one into the cup, from a height of its
// own.
import ./contents { Contents }
import ./drop { reach }
import ./glaze { Glaze }
import ./grip { Grip }
import ./jar { Jar, leaving_velocity, outflow_speed }
import ./pose { Pose, steepest_tilt }
import ./shape { Shape }
import ./space { approach, side_of, tick, xy }
import ./surface
import ./vessel { cup_x }

// The pour starts as a trickle, and swells. These are the liquid's levels above the lip.
const trickle = 0.45
const full_flow = 1.35

// A steady pour keeps to one mark, which is aimed for a flow of this level, so that both a dribble
// and the full flow go in. It was tuned apart from `trickle`, and the two needn't be equal.
const aiming_level = 0.45

const filling_height = 30.0

// The units a second that are asked of a jar that fills the cup, with its froth. The jar lags
// behind the hand, and so gives about 400.
const filling_rate = 480.0

// The fastest that the jar is tipped, in radians a second.
const tipping_speed = 0.9

// `side` is the sign of the tilt. `seconds` only starts to count once the jar has reached its mark.
pub type SteadyPour { side: F64, seconds: F64 = 0.0 }

pub fn SteadyPour.across(held: Grip) -> SteadyPour { SteadyPour { side: held.pouring_side() } }

// A jar fills the cup from its own side, since on the far side the other jar would be in its way.
pub fn SteadyPour.into_cup(glaze: Glaze) -> SteadyPour {
  SteadyPour { side: side_of(cup_x - glaze.home_x) }
}

// Adjusts the grip for one tick of Pour.
pub fn SteadyPour.steer_across(edit self, edit grip: Grip, jar: Jar) {
  mouth = jar.pose().mouth
  mark = xy(grip.glaze.other().home_x - @lead(mouth.y, Shape.jar), grip.pose.mouth.y)
  grip.move_to(mark)
  has_arrived = (mouth.x - mark.x).abs() < 1.5 and mouth.y > mark.y - 15.0
  @tip(edit grip, has_arrived, seconds => {
    tilt_for(jar.contents, (trickle + 0.5 * (seconds - 1.9)).clamp(trickle, full_flow))
  })
}

// Adjusts the grip for one tick of Fill the cup.
pub fn SteadyPour.steer_into_cup(edit self, edit grip: Grip, jar: Jar) {
  mouth = jar.pose().mouth
  mark = xy(cup_x - @lead(filling_height, Shape.cup), filling_height)
  grip.move_to(mark)
  has_arrived = (mouth.x - mark.x).abs() < 1.5 and mouth.y < mark.y + 1.5
  @tip(edit grip, has_arrived, _ => filling_tilt(jar.contents))
}

// Keeps the jar upright until it first reaches its mark. From then on it's tipped toward what
// `tilt_after` gives for the seconds since.
fn SteadyPour.tip(edit self, edit grip: Grip, has_arrived: Bool, tilt_after: fn(F64) -> F64) {
  if @seconds > 0.0 or has_arrived { @seconds += tick }
  tilt = if @seconds > 0.0 { @side * tilt_after(@seconds) } else { 0.0 }
  grip.tip_to(approach(grip.pose.tilt, tilt, tipping_speed * tick))
}

// How far to the right of a mouth at `height` the stream is, once it's halfway down the `target`.
fn SteadyPour.lead(self, height: F64, target: Shape) -> F64 {
  throw = reach(leaving_velocity(outflow_speed(aiming_level)), height - target.height / 2.0)
  @side * (Shape.jar.radius + throw)
}

fn filling_tilt(contents: Contents) -> F64 {
  least_tilt(tilt => {
    tipped = Jar(Pose { mouth: xy(0.0, filling_height), tilt }, contents)
    tipped.liquid_rate() + tipped.froth_rate() >= filling_rate
  })
}

// The tilt that puts the liquid at `level`, or the steepest if there's too little to reach that.
pub fn tilt_for(contents: Contents, level: F64) -> F64 {
  least_tilt(tilt => surface.liquid_level(contents, tilt) >= level)
}

fn least_tilt(is_enough: fn(F64) -> Bool) -> F64 {
  var low = 0.0, high = steepest_tilt
  for _ in 0..14 {
    middle = (low + high) / 2.0
    if is_enough(middle) { high = middle } else { low = middle }
  }

  high
}

// At 45 degrees, 7,040 units just reach the lip.
expect tilt_for(Contents(7040), 0.0).to_degrees().is_near(45.0, 0.02)
expect tilt_for(Contents(1), 1.0) == steepest_tilt
