// A jar of chocolate: how it's carried, how it sloshes, and when it pours. The cup is a small jar
// that's never carried.
import ./contents {
  Contents, Portion, air_per_unit, air_trapped, gentle_landing_speed, smallest_pool,
}
import ./pose { Pose }
import ./shape { Shape }
import ./space { Vector, side_of, tick, turned_clockwise, xy }
import ./spring { Spring }
import ./surface
import ./vessel { cup_x }

// How quickly a jar follows the hand, and how quickly its liquid rocks, in radians a second.
const carry_frequency = 15.0
const slosh_frequency = 9.0

// A sideways push of this many cm/s² would hold the surface at a slope of a radian. It's well
// above gravity, since a pointer is much more abrupt than an arm.
const slosh_resistance = 3200.0
const steepest_slosh = 1.0

// The units a second that leave when the liquid is a centimeter above the lip, and for each
// centimeter of froth that overhangs.
const liquid_flow = 1100.0
const froth_slump = 80.0

// Chocolate is already falling at this many centimeters a second as it leaves a lip.
const leaving_fall_speed = 8.0

pub type Jar {
  pub readonly shape: Shape,
  pub readonly contents: Contents,
  x: Spring,
  y: Spring,
  tilt: Spring = Spring {},
  slosh: Spring = Spring {},

  // Where it was a tick ago.
  pub readonly last_pose: Pose,

  // The part of a unit that's on its way over the lip. It's still counted in the jar.
  liquid_due: F64 = 0.0,
  froth_due: F64 = 0.0,
}
  claim @liquid_due >= 0.0

pub fn Jar.new(pose: Pose, contents: Contents, shape: Shape = :jar) -> Jar {
  Jar {
    shape,
    contents,
    x: Spring { value: pose.mouth.x },
    y: Spring { value: pose.mouth.y },
    tilt: Spring { value: pose.tilt },
    last_pose: pose,
  }
}

pub fn empty_cup() -> Jar {
  Jar(Pose { mouth: xy(cup_x, Shape.cup.height) }, Contents(0), shape: :cup)
}

pub fn Jar.units(self) -> Int { @contents.units() }

pub fn Jar.pose(self) -> Pose { Pose { mouth: xy(@x.value, @y.value), tilt: @tilt.value } }

pub fn Jar.velocity(self) -> Vector { xy(@x.speed, @y.speed) }

// The angle between the jar's mouth and the surface. It's positive if the right lip is the lower.
pub fn Jar.lean(self) -> F64 { @tilt.value + @slosh.value }

pub fn Jar.lip(self) -> Vector { @pose().to_room(xy(side_of(@lean()) * @shape.radius, 0.0)) }

// Straight up from the surface, in the room.
pub fn Jar.surface_normal(self) -> Vector { turned_clockwise(xy(0.0, 1.0), -@slosh.value) }

// These two are measured from the lower lip, and are negative below it.
pub fn Jar.liquid_level(self) -> F64 { surface.liquid_level(@contents, @lean(), shape: @shape) }
pub fn Jar.froth_level(self) -> F64 { surface.froth_level(@contents, @lean(), shape: @shape) }

pub fn Jar.head_thickness(self) -> F64 { surface.head_thickness(@contents.froth, shape: @shape) }

// The point of the liquid's surface that's nearest to the middle of the jar.
pub fn Jar.surface_middle(self) -> Vector {
  middle = @pose().to_room(xy(0.0, -@shape.depth / 2.0))
  normal = @surface_normal()
  middle + normal * (@liquid_level() - (middle - @lip()).dot(normal))
}

// Moves a tick toward `goal`, keeping clear of the jar that stands at `other_x`.
pub fn Jar.follow(edit self, goal: Pose, other_x: F64) {
  claim identical(@contents, old @contents)

  @last_pose = @pose()
  (speed_before, spin_before) = (@x.speed, @tilt.speed)
  @x.pull(goal.mouth.x, carry_frequency, 1.0)
  @y.pull(goal.mouth.y, carry_frequency, 1.0)
  @tilt.pull(goal.tilt, carry_frequency, 1.0)

  clear_y = @pose().clear_of(other_x).mouth.y
  if clear_y > @y.value { @y = Spring { value: clear_y, speed: max(@y.speed, 0.0) } }

  // Tipping swings the liquid about the lip, which pushes it as carrying does.
  push = (@x.speed - speed_before) - Shape.jar.radius * (@tilt.speed - spin_before)
  @rock(push / tick)
}

// The liquid climbs the side that's away from a push. A head of froth calms it.
fn Jar.rock(edit self, push: F64) {
  damping = 0.1 + min(0.04 * @head_thickness(), 0.4)
  @slosh.pull(-push / slosh_resistance, slosh_frequency, damping)
  if @slosh.value.abs() > steepest_slosh {
    @slosh = Spring { value: @slosh.value.sign() * steepest_slosh }
  }
}

// The units a second that are running out.
pub fn Jar.liquid_rate(self) -> F64 { weir_flow(@liquid_level()) }

// As at a weir, the flow goes by the level to the power of 1.5.
fn weir_flow(level: F64) -> F64 {
  claim if level > 0.0 { result >= 0.0 }
  claim if level >= 0.25 { result >= 130.0 }

  depth = max(level, 0.0)
  liquid_flow * depth * depth.sqrt()
}

// Froth slumps off where it overhangs, and some rides out on the liquid.
pub fn Jar.froth_rate(self) -> F64 {
  overhang = @froth_level() - surface.crown(@lean())
  slumping = if overhang > 0.0 { froth_slump * (overhang + 0.5) } else { 0.0 }
  riding = 0.5 * @liquid_rate() * F64(@contents.froth) / F64(max(@units(), 1))
  slumping + riding
}

// Lets out a tick's worth of whatever stands above the lip.
pub fn Jar.pour(edit self) -> Portion {
  claim @contents.liquid == old @contents.liquid - result.liquid
  claim @contents.froth == old @contents.froth - result.froth
  claim if result.liquid > 0 { old @liquid_level() > 0.0 }
  claim if result.froth > 0 { old @froth_level() > 0.0 }
  claim if old @liquid_level() >= 0.25 and old @contents.liquid > 0 { result.liquid > 0 }

  var wanted = Portion {}
  (liquid_rate, froth_rate) = (@liquid_rate(), @froth_rate())
  if @liquid_level() > 0.0 {
    wanted.liquid = whole_units(edit @liquid_due, liquid_rate, 1)
  }

  if @froth_level() > 0.0 {
    wanted.froth = whole_units(edit @froth_due, froth_rate, smallest_clump)
  }

  @contents.remove(wanted)
}

// Froth holds together, and so leaves in clumps of at least this many units.
const smallest_clump = 12

// Adds a tick's flow to what's due, and takes out the whole units once there are `least` of them.
fn whole_units(edit due: F64, rate: F64, least: Size) -> Size {
  claim if old due >= 0.0 and rate >= 0.0 { due >= 0.0 }
  claim if old due >= 0.0 and rate >= 130.0 and least == 1 { result > 0 }

  due += rate * tick
  if due < F64(least) { return 0 }
  units = due.floor().to_int_clamped(0, 1_000_000)
  due -= F64(units)
  units
}

// The middle of the flow, as it passes over the lip.
pub fn Jar.spout(self) -> Vector {
  @lip() + @surface_normal() * (@liquid_level().clamp(0.0, 6.0) / 2.0)
}

// The velocity of chocolate as it leaves the lip. A deeper flow is thrown further.
pub fn Jar.outflow_velocity(self) -> Vector {
  leaving_velocity(side_of(@lean()) * outflow_speed(@liquid_level())) + @velocity() * 0.4
}

// The same for a jar that's still, from its speed to the right. The guide and the steady pours aim
// by this too.
pub fn leaving_velocity(sideways: F64) -> Vector { xy(sideways, -leaving_fall_speed) }

pub fn outflow_speed(level: F64) -> F64 { 13.0 + 9.0 * level.clamp(0.0, 9.0).sqrt() }

// Takes in what has landed at `speed`, and returns how many units of new froth that raised.
pub fn Jar.receive(edit self, portion: Portion, speed: Size) -> Size {
  claim @units() == old @units() + portion.units()
  claim @contents.froth == old @contents.froth + portion.froth + result
  claim result <= portion.liquid
  claim if old @contents.liquid >= smallest_pool {
    result * air_per_unit + @contents.air == old @contents.air + air_trapped(portion.liquid, speed)
  }

  claim if result > 0 {
    speed > gentle_landing_speed and old @contents.liquid >= smallest_pool
  }

  @contents.add_froth(portion.froth)
  @contents.plunge(portion.liquid, speed)
}

pub fn Jar.drain(edit self) {
  claim @units() == old @units() and @contents.froth <= old @contents.froth

  @contents.drain()
}
