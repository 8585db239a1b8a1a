// These give the kitchen its grips directly, with no hand, and so don't use the bench.
import ./contents { Portion }
import ./drop { reach }
import ./pose { Pose }
import ./shape { Shape }
import ./space { Vector, ticks_per_second, xy }

// Pours all of one jar at the other from `height`, `wide_by` off the mark, and puts it down.
fn pour_across(edit kitchen: Kitchen, glaze: Glaze, height: F64, wide_by: F64 = 0.0) {
  target = glaze.other().home_x
  side = target.sign()
  x = target - side * (Shape.jar.radius + reach(xy(21.0, -8.0), height - 15.0) + wide_by)
  hold(edit kitchen, Grip { glaze, pose: Pose { mouth: xy(x, height) } }, seconds: 2)
  for step in 0..8 * ticks_per_second {
    tilt = side * min(F64(step) * tick * 0.3, pose.steepest_tilt)
    _ = kitchen.step(Grip { glaze, pose: Pose { mouth: xy(x, height), tilt } })
  }

  hold(edit kitchen, none, seconds: 3)
}

fn hold(edit kitchen: Kitchen, grip: Grip?, seconds: Int = 0, ticks: Int = 0) {
  for _ in 0..seconds * ticks_per_second + ticks { _ = kitchen.step(grip) }
}

fn after_pour(height: F64) -> Kitchen {
  var kitchen = Kitchen()
  pour_across(edit kitchen, :red, height)
  kitchen
}

test "left alone, nothing stirs" {
  var kitchen = Kitchen()
  hold(edit kitchen, none, seconds: 2)
  expect kitchen.jar(:red).contents.liquid == 8000
  expect (kitchen.jar(:red).pose().mouth - Glaze.red.home().mouth).length() < 1e-9
}

test "a low pour moves everything across, and raises hardly any froth" {
  kitchen = after_pour(28.0)
  expect kitchen.jar(:blue).units() == 8000

  // The first 60% falls far enough to trap air, at about 13 cm/s above gentle, which makes 35.
  expect 28 < kitchen.jar(:blue).contents.froth < 42
}

test "the higher the pour, the more froth" {
  froth = [45.0, 75.0, 120.0].map(height => after_pour(height).jar(:blue).contents.froth)
  expect 100 < froth[0] < froth[1] < froth[2]

  // From 120 cm it falls about 112, and lands at 342 cm/s. So 7,800 units that land in liquid make
  // 7,800 × (342 - 140) / 1,800 = 875 of froth, of which a seventh has drained by now.
  expect 720 < froth[2] < 780
}

test "a pour that misses is all on the floor, and makes no froth" {
  var kitchen = Kitchen()
  pour_across(edit kitchen, :red, 100.0, wide_by: 45.0)
  expect kitchen.tally().spilled == 8000 and kitchen.tally().froth == 0
}

test "the head slides across with the next pour" {
  var kitchen = after_pour(120.0)
  head = kitchen.jar(:blue).contents.froth
  pour_across(edit kitchen, :blue, 28.0)

  // A low pour adds next to nothing, and 13 seconds drain 23% of what there was.
  expect kitchen.jar(:blue).units() == 0
  expect head * 75 / 100 < kitchen.jar(:red).contents.froth < head * 83 / 100
}

test "a jar that's put down in the middle of a pour goes home without spilling" {
  var kitchen = Kitchen()
  hold(edit kitchen, Grip { glaze: :red, pose: Pose { mouth: xy(0.0, 40.0) } }, seconds: 2)
  for step in 0..400 {
    pose = Pose { mouth: xy(0.0, 40.0), tilt: F64(step) * 0.0025 }
    _ = kitchen.step(Grip { glaze: :red, pose })
  }

  hold(edit kitchen, none, seconds: 4)
  expect kitchen.jar(:blue).units() > 1000 and kitchen.tally().spilled == 0
  expect (kitchen.jar(:red).pose().mouth - Glaze.red.home().mouth).length() < 0.01
}

type Across = Int where -60 <= it <= 60
type Up = Int where 0 <= it <= 130
type Degrees = Int where -111 <= it <= 111
data Jerk { glaze: Glaze?, x: Across, y: Up, tilt: Degrees }

test "however the jars are thrown about, all that's in the air comes down" (jerks: [Jerk; 5]) {
  var kitchen = Kitchen()
  for jerk in jerks {
    pose = Pose { mouth: xy(F64(jerk.x), F64(jerk.y)), tilt: F64(jerk.tilt).to_radians() }
    hold(edit kitchen, jerk.glaze.map(glaze => Grip { glaze, pose }), ticks: 40)
  }

  hold(edit kitchen, none, seconds: 5)
  expect kitchen.drops.is_empty()
  expect kitchen.jar(:red).units() + kitchen.jar(:blue).units() + kitchen.tally().spilled == 8000
  for glaze in Glaze.all {
    expect (kitchen.jar(glaze).pose().mouth - glaze.home().mouth).length() < 0.01
  }
}

// The claims start from a landing's jar and speed, so the next tests check how those are found.

// Both jars are about half full, with their surfaces 7.7 cm above the floor.
fn with_bead(position: Vector, velocity: Vector) -> Kitchen {
  bead = Drop { portion: Portion { liquid: 200 }, form: :bead, position, velocity, born: 0 }
  Kitchen {
    vessels: Vessels {
      red: Jar(Glaze.red.home(), Contents(3900)),
      blue: Jar(Glaze.blue.home(), Contents(3900)),
    },
    drops: [bead],
  }
}

fn first_landing(edit kitchen: Kitchen, grip: Grip? = none) -> Landing {
  for _ in 0..2 * ticks_per_second {
    if kitchen.step(grip).landings.first() is some(landing) { return landing }
  }

  panic("nothing landed")
}

// The draft carries a drop up to 4 cm, and one that reaches the wall is slowed (impact.tests).
type Offset = Int where -4 <= it <= 4
type Height = Int where 22 <= it <= 140

test "a drop lands in the jar that it's over, at the speed of its fall" (
  glaze: Glaze,
  offset: Offset,
  height: Height,
) {
  var kitchen = with_bead(xy(glaze.home_x + F64(offset), F64(height)), xy(0.0, 0.0))
  landing = first_landing(edit kitchen)
  expect landing.vessel == glaze.vessel

  // It gains 4.3 cm/s in a tick, and is only found at the end of one.
  expect F64(landing.speed).is_near((2.0 * 520.0 * (F64(height) - 7.7)).sqrt(), 4.4)
  expect kitchen.jar(glaze).contents.froth
    == landing.portion.liquid * max(landing.speed - 140, 0) / 1800
  expect kitchen.jar(glaze.other()).contents == Contents(3900)
}

test "a drop that's over neither jar lands on the floor" {
  x = each(-26.0, -4.0, 0.0, 4.0, 26.0)
  var kitchen = with_bead(xy(x, 60.0), xy(0.0, 0.0))
  landing = first_landing(edit kitchen)

  // The draft carries it 1.7 cm.
  expect landing.vessel is none and landing.x.is_near(x, 2.0) and kitchen.head_units() == 0
}

test "once the guests are called, a drop between the jars lands in the cup" {
  var kitchen = with_bead(xy(each(-4.0, 0.0, 4.0), 30.0), xy(0.0, 0.0))
  kitchen.call_guests()
  expect first_landing(edit kitchen).vessel == :cup and kitchen.tally().cup == 200
}

test "the cup froths and drains as a jar does, and its head isn't counted with theirs" {
  first = Drop {
    portion: Portion { liquid: 1000 },
    form: :bead,
    position: xy(0.0, 10.0),
    velocity: xy(0.0, 0.0),
    born: 0,
  }

  var kitchen = Kitchen {
    vessels: Vessels {
      red: Jar(Glaze.red.home(), Contents(6000)),
      blue: Jar(Glaze.blue.home(), Contents(0)),
    },
    drops: [first, Drop { ..first, position: xy(-2.0, 102.0) }],
  }

  kitchen.call_guests()
  expect first_landing(edit kitchen).whipped == 0

  // It falls 98.5 cm and lands at 320 cm/s, and 1,000 × (320 - 140) / 1,800 is 100.
  expect 98 <= first_landing(edit kitchen).whipped <= 102 and kitchen.head_units() == 0
  hold(edit kitchen, none, seconds: 10)
  expect 78 <= kitchen.cup().contents.froth <= 82 and kitchen.tally().cup >= 1999
}

test "a jar that's swung up at a drop adds its own speed" {
  var kitchen = with_bead(xy(-15.0, 22.0), xy(0.0, 0.0))
  landing =
    first_landing(edit kitchen, grip: Grip { glaze: :red, pose: Pose { mouth: xy(-15.0, 60.0) } })

  // The jar is still moving at about 200 cm/s, and the drop alone would be too gentle to froth.
  falling_speed = 520.0 * kitchen.seconds()
  expect falling_speed < 60.0 and landing.vessel == :red and landing.whipped > 0
  expect F64(landing.speed).is_near(falling_speed + kitchen.jar(:red).velocity().y, 10.0)
}

test "a jar that's swung under its own stream catches it" {
  var kitchen = Kitchen()
  hold(
    edit kitchen,
    Grip { glaze: :red, pose: Pose { mouth: xy(-40.0, 120.0), tilt: 0.6 } },
    seconds: 3,
  )
  for step in 0..240 {
    pose = Pose { mouth: xy(-40.0, 120.0), tilt: 0.6 + F64(step) * 0.002 }
    _ = kitchen.step(Grip { glaze: :red, pose })
  }

  // The stream is about 25 cm left of the middle, and the jar gets there ahead of the last of it.
  under = Grip { glaze: :red, pose: Pose { mouth: xy(-23.0, 50.0) } }
  var caught = 0
  for _ in 0..2 * ticks_per_second {
    for landing in kitchen.step(under).landings {
      if landing.vessel == :red and landing.portion.units() > 1 {
        caught += landing.portion.units()
      }
    }
  }

  expect caught > 100
}
