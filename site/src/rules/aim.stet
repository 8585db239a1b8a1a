// Where the stream from a held jar would go, whatever the pace at which it's tipped.
import ./contents { Contents }
import ./drop { reach }
import ./grip { Grip }
import ./jar { Jar, leaving_velocity }
import ./pose { Pose }
import ./shape { Shape }
import ./space { Vector, side_of, xy }
import ./steady { tilt_for }
import ./surface
import ./vessel { cup_x }

// What a held jar can be poured into.
pub table Destination | shape: Shape {
  other_jar           | :jar
  cup                 | :cup
}

// The way that chocolate falls through still air, toward the jar that stands at `target_x`, and the
// cup if that's out.
pub data Arc { start: Vector, velocity: Vector, target_x: F64, has_cup: Bool }

fn Arc.free_x(self, y: F64) -> F64 { @start.x + reach(@velocity, @start.y - y) }

fn Arc.middle_of(self, destination: Destination) -> F64 {
  if destination == :other_jar { @target_x } else { cup_x }
}

// How far to the right of the jar's middle or the cup's it is, as it passes that one's rim.
fn Arc.offset(self, destination: Destination) -> F64 {
  @free_x(destination.shape.height) - @middle_of(destination)
}

// What it goes into. One that clips the jar's wall is stopped short of the cup.
pub fn Arc.catcher(self) -> Destination? {
  from_jar = @offset(:other_jar).abs()
  if from_jar < Shape.jar.mid_wall() { return :other_jar }
  if not @has_cup or from_jar < Shape.jar.outer_radius() { return none }
  if @offset(:cup).abs() < Shape.cup.mid_wall() { :cup } else { none }
}

pub fn Arc.goes_in(self) -> Bool { @catcher() is not none }

pub fn Arc.point_at_height(self, y: F64) -> Vector {
  if @goes_in() { return xy(@free_x(y), y) }
  x = @outside(:other_jar, @free_x(y), y)
  xy(if @has_cup { @outside(:cup, x, y) } else { x }, y)
}

// Chocolate that has missed a mouth runs down the outside, if it gets that far.
fn Arc.outside(self, missed: Destination, x: F64, y: F64) -> F64 {
  if y >= missed.shape.height { return x }
  (side, middle) = (side_of(@offset(missed)), @middle_of(missed))
  middle + side * max(side * (x - middle), missed.shape.outer_radius() + 0.2)
}

// The thinnest stream leaves the lip at 13 cm/s. That of a held T leaves at up to 31, from a spout
// that's 2 cm above the lip. These speeds add what the draft can do to each, as aim.tests checks.
const gentle_edge_speed = 9.0
const heavy_edge_speed = 34.0
const heavy_rise = 2.0

// The green leaves this many centimeters of room to aim in. From high up the mouth is too narrow
// for that and the whole spread, so the gentle edge gives way, where there's only a dribble to
// lose.
const least_room = 5.05

// A head that slides out ahead of the liquid is as slow as a dribble, and is too much to lose. So
// a jar with one only gets room for a step of the arrow keys.
const least_room_for_head = 2.05

// The two edges of the spread.
pub data Aim { gentle: Arc, heavy: Arc }

// The jar may be higher than it's held, if it rests over the other.
pub fn Aim.new(held: Grip, jar: Jar, has_cup: Bool = false) -> Aim {
  (side, target_x) = (held.tipping_side(), held.glaze.other().home_x)
  lip = Pose { mouth: jar.pose().mouth }.lip(side)

  // Such a jar sinks as it's tipped, and its stream then has less time to travel.
  gentle_throw = gentle_edge_speed * seconds_to_rim(min(lip.y, held.pose.mouth.y))
  heavy_throw = heavy_edge_speed * seconds_to_rim(lip.y + heavy_rise)
  room = if head_goes_first(jar.contents) { least_room_for_head } else { least_room }
  throw = max(gentle_throw, heavy_throw - (2.0 * Shape.jar.mid_wall() - room))
  Aim {
    gentle: Arc {
      start: lip,
      velocity: leaving_velocity(side * throw / seconds_to_rim(lip.y)),
      target_x,
      has_cup,
    },
    heavy: Arc {
      start: lip + xy(0.0, heavy_rise),
      velocity: leaving_velocity(side * heavy_edge_speed),
      target_x,
      has_cup,
    },
  }
}

// Whether the head is overhanging by more than a clump or two, as the liquid reaches the lip.
fn head_goes_first(contents: Contents) -> Bool {
  tilt = tilt_for(contents, 0.0)
  surface.froth_level(contents, tilt) - surface.crown(tilt) > 1.5
}

// A lip that's level with the rim counts as just above it, so that this is never zero.
fn seconds_to_rim(y: F64) -> F64 {
  reach(leaving_velocity(1.0), max(y - Shape.jar.height, 0.01))
}

// A spread with one edge in the cup and the other in the jar would spill between them.
pub fn Aim.is_true(self) -> Bool { @gentle.goes_in() and @gentle.catcher() == @heavy.catcher() }

fn aim_from(x: F64, y: F64) -> Aim {
  place = Pose { mouth: xy(x, y) }
  Aim(Grip { glaze: :red, pose: place }, Jar(place, Contents(8000)))
}

test "the higher the jar, the further back it has to be" {
  // The lip is 8 cm from the mouth. The stream goes 2 to 7 cm from 30, and 9 to 21 from 120.
  expect aim_from(6.0, 30.0).is_true() and not aim_from(6.0, 120.0).is_true()
  expect aim_from(-8.0, 120.0).is_true() and not aim_from(-8.0, 30.0).is_true()
}

test "a jar that's straight above the other would miss it" {
  expect not aim_from(15.0, 70.0).is_true()
}
