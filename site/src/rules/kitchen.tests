import ./drop { reach }
import ./space { ticks_per_second, xy }

// Pours all of one jar at the other from `height`, `wide_by` off the mark, and puts it down.
fn pour_across(edit kitchen: Kitchen, glaze: Glaze, height: F64, wide_by: F64 = 0.0) {
  target = glaze.other().home_x
  side = target.sign()
  x = target - side * (pose.radius + reach(xy(21.0, -8.0), height - 15.0) + wide_by)
  hold(edit kitchen, Grip { glaze, pose: Pose { mouth: xy(x, height) } }, 2)
  for step in 0..8 * ticks_per_second {
    tilt = side * min(F64(step) * tick * 0.3, pose.steepest_tilt)
    _ = kitchen.step(Grip { glaze, pose: Pose { mouth: xy(x, height), tilt } })
  }

  hold(edit kitchen, none, 3)
}

fn hold(edit kitchen: Kitchen, grip: Grip?, seconds: Int) {
  for _ in 0..seconds * ticks_per_second { _ = kitchen.step(grip) }
}

fn after_pour(height: F64) -> Kitchen {
  var kitchen = Kitchen()
  pour_across(edit kitchen, :red, height)
  kitchen
}

test "left alone, nothing stirs" {
  var kitchen = Kitchen()
  hold(edit kitchen, none, 2)
  expect kitchen.red.contents.liquid == 8000
  expect (kitchen.red.pose().mouth - Glaze.red.home().mouth).length() < 1e-9
}

test "a low pour moves everything across, and raises hardly any froth" {
  kitchen = after_pour(28.0)
  expect kitchen.blue.units() == 8000

  // The first 60% falls far enough to trap air, at about 13 cm/s above gentle, which makes 35.
  expect 28 < kitchen.blue.contents.froth < 42
}

test "the higher the pour, the more froth" {
  froth = [45.0, 75.0, 120.0].map(height => after_pour(height).blue.contents.froth)
  expect 100 < froth[0] < froth[1] < froth[2]

  // From 120 cm it falls about 112, and lands at 342 cm/s. So 7,800 units that land in liquid make
  // 7,800 × (342 - 140) / 1,800 = 875 of froth, of which a seventh has drained by now.
  expect 720 < froth[2] < 780
}

test "a pour that misses is all on the floor, and makes no froth" {
  var kitchen = Kitchen()
  pour_across(edit kitchen, :red, 100.0, wide_by: 45.0)
  expect kitchen.tally().spilled == 8000 and kitchen.tally().froth == 0
}

test "the head slides across with the next pour" {
  var kitchen = after_pour(120.0)
  head = kitchen.blue.contents.froth
  pour_across(edit kitchen, :blue, 28.0)

  // A low pour adds next to nothing, and 13 seconds drain 23% of what there was.
  expect kitchen.blue.units() == 0
  expect head * 75 / 100 < kitchen.red.contents.froth < head * 83 / 100
}

test "a jar that's put down in the middle of a pour goes home without spilling" {
  var kitchen = Kitchen()
  hold(edit kitchen, Grip { glaze: :red, pose: Pose { mouth: xy(0.0, 40.0) } }, 2)
  for step in 0..400 {
    pose = Pose { mouth: xy(0.0, 40.0), tilt: F64(step) * 0.0025 }
    _ = kitchen.step(Grip { glaze: :red, pose })
  }

  hold(edit kitchen, none, 4)
  expect kitchen.blue.units() > 1000 and kitchen.tally().spilled == 0
  expect (kitchen.red.pose().mouth - Glaze.red.home().mouth).length() < 0.01
}

type Across = Int where -60 <= it <= 60
type Up = Int where 0 <= it <= 130
type Degrees = Int where -111 <= it <= 111
data Jerk { glaze: Glaze?, x: Across, y: Up, tilt: Degrees }

test "however the jars are thrown about, all that's in the air comes down" (jerks: [Jerk; 5]) {
  var kitchen = Kitchen()
  for jerk in jerks {
    pose = Pose { mouth: xy(F64(jerk.x), F64(jerk.y)), tilt: F64(jerk.tilt).to_radians() }
    for _ in 0..40 {
      _ = kitchen.step(jerk.glaze.map(glaze => Grip { glaze, pose }))
    }
  }

  hold(edit kitchen, none, 5)
  expect kitchen.drops.is_empty()
  expect kitchen.red.units() + kitchen.blue.units() + kitchen.tally().spilled == 8000
  for glaze in Glaze.all {
    expect (kitchen.jar(glaze).pose().mouth - glaze.home().mouth).length() < 0.01
  }
}
