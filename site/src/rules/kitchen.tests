// These give the kitchen its grips directly, with no hand, and so don't use the bench.
import ./drop { reach }
import ./shape { Shape }
import ./space { Vector, ticks_per_second, xy }
import ./pose

// Pours all of one jar at the other from `height`, `wide_by` off the mark, and puts it down.
fn pour_across(edit kitchen: Kitchen, glaze: Glaze, height: F64, wide_by: F64 = 0.0) {
  target = glaze.other().home_x
  side = target.sign()
  x = target - side * (Shape.jar.radius + reach(xy(21.0, -8.0), height - 15.0) + wide_by)
  hold(edit kitchen, Grip { glaze, pose: pose.Pose { mouth: xy(x, height) } }, seconds: 2)
  for step in 0..8 * ticks_per_second {
    tilt = side * min(F64(step) * tick * 0.3, pose.steepest_tilt)
    _ = kitchen.step(Grip { glaze, pose: pose.Pose { mouth: xy(x, height), tilt } })
  }

  hold(edit kitchen, none, seconds: 3)
}

fn hold(edit kitchen: Kitchen, grip: Grip?, seconds: Int = 0, ticks: Int = 0) {
  for _ in 0..seconds * ticks_per_second + ticks { _ = kitchen.step(grip) }
}

fn after_pour(height: F64) -> Kitchen {
  var kitchen = Kitchen()
  pour_across(edit kitchen, :red, height)
  kitchen
}

test "left alone, nothing stirs" {
  var kitchen = Kitchen()
  hold(edit kitchen, none, seconds: 2)
  expect kitchen.red.contents.liquid == 8000
  expect (kitchen.red.pose().mouth - Glaze.red.home().mouth).length() < 1e-9
}

test "a low pour moves everything across, and raises hardly any froth" {
  kitchen = after_pour(28.0)
  expect kitchen.blue.units() == 8000

  // The first 60% falls far enough to trap air, at about 13 cm/s above gentle, which makes 35.
  expect 28 < kitchen.blue.contents.froth < 42
}

test "the higher the pour, the more froth" {
  froth = [45.0, 75.0, 120.0].map(height => after_pour(height).blue.contents.froth)
  expect 100 < froth[0] < froth[1] < froth[2]

  // From 120 cm it falls about 112, and lands at 342 cm/s. So 7,800 units that land in liquid make
  // 7,800 × (342 - 140) / 1,800 = 875 of froth, of which a seventh has drained by now.
  expect 720 < froth[2] < 780
}

test "a pour that misses is all on the floor, and makes no froth" {
  var kitchen = Kitchen()
  pour_across(edit kitchen, :red, 100.0, wide_by: 45.0)
  expect kitchen.tally().spilled == 8000 and kitchen.tally().froth == 0
}

test "the head slides across with the next pour" {
  var kitchen = after_pour(120.0)
  head = kitchen.blue.contents.froth
  pour_across(edit kitchen, :blue, 28.0)

  // A low pour adds next to nothing, and 13 seconds drain 23% of what there was.
  expect kitchen.blue.units() == 0
  expect head * 75 / 100 < kitchen.red.contents.froth < head * 83 / 100
}

test "a jar that's put down in the middle of a pour goes home without spilling" {
  var kitchen = Kitchen()
  hold(edit kitchen, Grip { glaze: :red, pose: pose.Pose { mouth: xy(0.0, 40.0) } }, seconds: 2)
  for step in 0..400 {
    pose = pose.Pose { mouth: xy(0.0, 40.0), tilt: F64(step) * 0.0025 }
    _ = kitchen.step(Grip { glaze: :red, pose })
  }

  hold(edit kitchen, none, seconds: 4)
  expect kitchen.blue.units() > 1000 and kitchen.tally().spilled == 0
  expect (kitchen.red.pose().mouth - Glaze.red.home().mouth).length() < 0.01
}

type Across = Int where -60 <= it <= 60
type Up = Int where 0 <= it <= 130
type Degrees = Int where -111 <= it <= 111
data Jerk { glaze: Glaze?, x: Across, y: Up, tilt: Degrees }

test "however the jars are thrown about, all that's in the air comes down" (jerks: [Jerk; 5]) {
  var kitchen = Kitchen()
  for jerk in jerks {
    pose = pose.Pose { mouth: xy(F64(jerk.x), F64(jerk.y)), tilt: F64(jerk.tilt).to_radians() }
    hold(edit kitchen, jerk.glaze.map(glaze => Grip { glaze, pose }), ticks: 40)
  }

  hold(edit kitchen, none, seconds: 5)
  expect kitchen.drops.is_empty()
  expect kitchen.red.units() + kitchen.blue.units() + kitchen.tally().spilled == 8000
  for glaze in Glaze.all {
    expect (kitchen.jar(glaze).pose().mouth - glaze.home().mouth).length() < 0.01
  }
}

// The claims start from a landing's jar and speed, so the next tests check how those are found.

// Both jars are about half full, with their surfaces 7.7 cm above the floor.
fn with_bead(position: Vector, velocity: Vector) -> Kitchen {
  bead = Drop { portion: Portion { liquid: 200 }, form: :bead, position, velocity, born: 0 }
  Kitchen {
    red: Jar(Glaze.red.home(), Contents(3900)),
    blue: Jar(Glaze.blue.home(), Contents(3900)),
    drops: [bead],
  }
}

fn first_landing(edit kitchen: Kitchen, grip: Grip? = none) -> Landing {
  for _ in 0..2 * ticks_per_second {
    if kitchen.step(grip).landings.first() is some(landing) { return landing }
  }

  panic("nothing landed")
}

// The draft carries a drop up to 4 cm, and one that reaches the wall is slowed (impact.tests).
type Offset = Int where -4 <= it <= 4
type Height = Int where 22 <= it <= 140

test "a drop lands in the jar that it's over, at the speed of its fall" (
  glaze: Glaze,
  offset: Offset,
  height: Height,
) {
  var kitchen = with_bead(xy(glaze.home_x + F64(offset), F64(height)), xy(0.0, 0.0))
  landing = first_landing(edit kitchen)
  expect landing.vessel == glaze.vessel

  // It gains 4.3 cm/s in a tick, and is only found at the end of one.
  expect F64(landing.speed).is_near((2.0 * 520.0 * (F64(height) - 7.7)).sqrt(), 4.4)
  expect kitchen.jar(glaze).contents.froth
    == landing.portion.liquid * max(landing.speed - 140, 0) / 1800
  expect kitchen.jar(glaze.other()).contents == Contents(3900)
}

test "a drop that's over neither jar lands on the floor" {
  x = each(-26.0, -4.0, 0.0, 4.0, 26.0)
  var kitchen = with_bead(xy(x, 60.0), xy(0.0, 0.0))
  landing = first_landing(edit kitchen)

  // The draft carries it 1.7 cm.
  expect landing.vessel is none and landing.x.is_near(x, 2.0) and kitchen.head_units() == 0
}

test "once the guests are called, a drop between the jars lands in the cup" {
  var kitchen = with_bead(xy(each(-4.0, 0.0, 4.0), 30.0), xy(0.0, 0.0))
  kitchen.call_guests()
  expect first_landing(edit kitchen).vessel == :cup and kitchen.tally().cup == 200
}

test "the cup froths and drains as a jar does, and its head isn't counted with theirs" {
  first = Drop {
    portion: Portion { liquid: 1000 },
    form: :bead,
    position: xy(0.0, 10.0),
    velocity: xy(0.0, 0.0),
    born: 0,
  }

  var kitchen = Kitchen {
    red: Jar(Glaze.red.home(), Contents(6000)),
    blue: Jar(Glaze.blue.home(), Contents(0)),
    drops: [first, Drop { ..first, position: xy(-2.0, 102.0) }],
  }

  kitchen.call_guests()
  expect first_landing(edit kitchen).whipped == 0

  // It falls 98.5 cm and lands at 320 cm/s, and 1,000 × (320 - 140) / 1,800 is 100.
  expect 98 <= first_landing(edit kitchen).whipped <= 102 and kitchen.head_units() == 0
  hold(edit kitchen, none, seconds: 10)
  expect 78 <= kitchen.cup.contents.froth <= 82 and kitchen.tally().cup >= 1999
}

test "a jar that's swung up at a drop adds its own speed" {
  var kitchen = with_bead(xy(-15.0, 22.0), xy(0.0, 0.0))
  landing = first_landing(edit kitchen, grip: Grip {
    glaze: :red,
    pose: pose.Pose { mouth: xy(-15.0, 60.0) },
  })

  // The jar is still moving at about 200 cm/s, and the drop alone would be too gentle to froth.
  falling_speed = 520.0 * kitchen.seconds()
  expect falling_speed < 60.0 and landing.vessel == :red and landing.whipped > 0
  expect F64(landing.speed).is_near(falling_speed + kitchen.red.velocity().y, 10.0)
}

test "a jar that's swung under its own stream catches it" {
  var kitchen = Kitchen()
  hold(
    edit kitchen,
    Grip { glaze: :red, pose: pose.Pose { mouth: xy(-40.0, 120.0), tilt: 0.6 } },
    seconds: 3,
  )
  for step in 0..240 {
    pose = pose.Pose { mouth: xy(-40.0, 120.0), tilt: 0.6 + F64(step) * 0.002 }
    _ = kitchen.step(Grip { glaze: :red, pose })
  }

  // The stream is about 25 cm left of the middle, and the jar gets there ahead of the last of it.
  under = Grip { glaze: :red, pose: pose.Pose { mouth: xy(-23.0, 50.0) } }
  var caught = 0
  for _ in 0..2 * ticks_per_second {
    for landing in kitchen.step(under).landings {
      if landing.vessel == :red and landing.portion.units() > 1 {
        caught += landing.portion.units()
      }
    }
  }

  expect caught > 100
}

// A kitchen whose guests have just been called, with `spilled` on the floor.
fn after_spilling(spilled: Size) -> Kitchen {
  var floor = Floor()
  floor.spill(-40.0, spilled)
  var kitchen = Kitchen { ..Kitchen(), red: Jar(Glaze.red.home(), Contents(8000 - spilled)), floor }
  hold(edit kitchen, none, seconds: 3)
  kitchen.call_guests()
  kitchen
}

// Takes a portion from the red jar's liquid, and lets it land at `x` in the next tick.
fn ladle(edit kitchen: Kitchen, portion: Portion, x: F64 = 0.0) {
  kitchen = Kitchen {
    ..kitchen,
    red: Jar(Glaze.red.home(), Contents(kitchen.red.units() - portion.units())),
    drops: [Drop { portion, form: :bead, position: xy(x, 0.1), velocity: xy(0.0, -50.0), born: 0 }],
  }

  _ = kitchen.step(none)
}

// By this clock each tick takes a second, so a cup that's just been ladled is never too soon.
fn serve_later(edit kitchen: Kitchen) {
  kitchen.serve(MonotonicTime.distant_past() + 1s * kitchen.ticks)
}

fn remarks(kitchen: Kitchen) -> Text {
  feast = kitchen.feast else panic("there should be a feast")
  Guest.all.map(guest => feast.remark_of(guest)?.words else "-").join(", ")
}

fn result_of(kitchen: Kitchen) -> Text? { kitchen.outcome()?.words() }

test "there's no serving before the guests are called, or from an empty cup" {
  var kitchen = Kitchen()
  serve_later(edit kitchen)
  expect kitchen == Kitchen()
  kitchen.call_guests()
  serve_later(edit kitchen)
  expect kitchen.waiting() == :farmer and not kitchen.can_serve()
}

test "the guests come in order, and the time is the whole seconds from the call to the king" {
  var kitchen = after_spilling(0)
  cups = [(1100, 100), (1100, 190), (900, 300), (500, 400), (700, 500)]
  hold(edit kitchen, none, ticks: 103 * ticks_per_second - 6)
  for i, (liquid, froth) in cups {
    expect kitchen.waiting() == Guest.all[i] and result_of(kitchen) is none
    ladle(edit kitchen, Portion { liquid, froth })
    serve_later(edit kitchen)
    kitchen.call_guests()
  }

  // That took a tick less than 1:43.
  hold(edit kitchen, none, seconds: 2)
  expect remarks(kitchen) == "Pleased, Too flat, Pleased, Too little, Pleased"
  expect result_of(kitchen) == "3 of 5 pleased, in 1:42" and kitchen.tally().served == 5790
}

test "a feast goes on with 6,800 gone, and ends with one more, whether it's spilled or served" {
  var kitchen = after_spilling(5600)
  ladle(edit kitchen, Portion { liquid: 1200 })
  serve_later(edit kitchen)
  ladle(edit kitchen, Portion { liquid: 1 })
  expect remarks(kitchen) == "Too flat, -, -, -, -"

  var served = copy kitchen
  serve_later(edit served)
  expect remarks(served) == "Too flat, Too little, Went without, Went without, Went without"

  // The cup keeps what it has, and can't be served.
  ladle(edit kitchen, Portion { liquid: 1 }, x: 40.0)
  serve_later(edit kitchen)
  expect remarks(kitchen) == "Too flat, Went without, Went without, Went without, Went without"
  expect kitchen.tally().cup == 1 and kitchen.tally().served == 1200
}

test "guests who are called after too much has been spilled all go without" {
  expect result_of(after_spilling(6800)) is none
  expect result_of(after_spilling(6801)) == "0 of 5 pleased, in 0:00"
}

test "a chosen guest is judged by their own wish, and then it's the first without a cup" {
  var kitchen = after_spilling(0)
  kitchen.choose(:king)
  ladle(edit kitchen, Portion { liquid: 1000, froth: 250 })
  kitchen.choose(:scribe)
  serve_later(edit kitchen)
  expect remarks(kitchen) == "-, -, Too flat, -, -"

  for guest in [Guest.farmer, :weaver, :priest] {
    expect kitchen.waiting() == guest
    ladle(edit kitchen, Portion { liquid: 1000, froth: 250 })
    serve_later(edit kitchen)
  }

  expect remarks(kitchen) == "Pleased, Pleased, Too flat, Too flat, -"
  expect kitchen.waiting() == :king
}

test "there's no choosing before the call, and Serve with an empty cup keeps the choice" {
  var kitchen = Kitchen()
  kitchen.choose(:king)
  kitchen.call_guests()
  expect kitchen.waiting() == :farmer
  kitchen.choose(:priest)
  serve_later(edit kitchen)
  expect kitchen.waiting() == :priest
}

type Deed = choose(Guest) | serve_cup | spill

test "the turns and the remarks agree with a plain queue" (deeds: [Deed; 16]) {
  var kitchen = after_spilling(0)
  var queue: List<Guest> = [:farmer, :weaver, :scribe, :priest, :king], turn = queue.first()
  var said: List<Text> = List.filled(5, "-"), gone = 0
  for deed in deeds {
    match deed {
      :choose(guest) => {
        kitchen.choose(guest)
        if queue.has(guest) { turn = guest }
      }
      :serve_cup => if turn is some(guest) {
        ladle(edit kitchen, Portion { liquid: 880, froth: 320 })
        serve_later(edit kitchen)
        gone += 1200
        said[Int(guest)] = if guest is :priest | :king { "Too flat" } else { "Pleased" }
        queue.retain(other => other != guest)
        turn = queue.first()
      }
      :spill => if turn is not none {
        ladle(edit kitchen, Portion { liquid: 700 }, x: 40.0)
        gone += 700
      }
    }

    if gone > 6800 {
      for guest in queue { said[Int(guest)] = "Went without" }
      queue.clear()
      turn = none
    }

    expect kitchen.waiting() == turn and remarks(kitchen) == said.join(", ")
    expect (result_of(kitchen) is none) == (turn is not none)
  }
}
