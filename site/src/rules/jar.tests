const far_away = 500.0

fn aloft(tilt: F64, x: F64 = 0.0) -> Pose { Pose { mouth: xy(x, 80.0), tilt: tilt.to_radians() } }

// Holds the jar toward `goal`, and returns all that came out.
fn hold(edit jar: Jar, goal: Pose, seconds: F64) -> Portion {
  var poured = Portion {}
  for _ in 0..(seconds / tick).round().to_int_clamped() {
    portion = jar.pour()
    poured.liquid += portion.liquid
    poured.froth += portion.froth
    jar.follow(goal, far_away)
  }

  poured
}

test "nothing pours until the surface reaches the lip" {
  var jar = Jar(aloft(39.0), Contents(8000))
  expect hold(edit jar, aloft(39.0), 5.0) == Portion {}
}

test "a tipped jar pours until its surface is back at the lip" {
  // At 45 degrees it holds its 16 × 19 cm less a triangle of 16 × 16 / 2, which is 7,040 units.
  var jar = Jar(aloft(45.0), Contents(8000))
  _ = hold(edit jar, aloft(45.0), 60.0)
  expect 7040 <= jar.contents.liquid <= 7045
}

test "a jar that's tipped right over gives up every unit, on either side" {
  tilt = each(-110.0, 110.0)
  var jar = Jar(aloft(0.0), Contents(6501, froth: 1499))
  expect hold(edit jar, aloft(tilt), 8.0) == Portion { liquid: 6501, froth: 1499 }
  expect jar.outflow_velocity().x.sign() == tilt.sign()
}

test "a head stands 4 cm above the rim, and any more slumps off" {
  // These make 9 cm of liquid under 14 cm of froth, in a jar that's 19 deep.
  var standing = Jar(aloft(0.0), Contents(5760, froth: 2240))
  expect hold(edit standing, aloft(0.0), 10.0) == Portion {}

  var too_tall = Jar(aloft(0.0), Contents(5760, froth: 2720))
  expect hold(edit too_tall, aloft(0.0), 20.0) == Portion { froth: 480 }
}

test "a push to the right sends the liquid up the left side, and it settles again" {
  var jar = Jar(aloft(0.0), Contents(8000))
  expect hold(edit jar, aloft(0.0, x: 25.0), 0.1) == Portion {}
  expect jar.lean() < -0.1
  expect hold(edit jar, aloft(0.0, x: 25.0), 8.0) == Portion {}
  expect jar.lean().abs() < 0.001
}

test "shaking an upright jar slops chocolate over its lip" {
  var jar = Jar(aloft(0.0), Contents(8000))
  for _ in 0..4 {
    _ = hold(edit jar, aloft(0.0, x: 15.0), 0.35)
    _ = hold(edit jar, aloft(0.0, x: -15.0), 0.35)
  }

  expect jar.contents.liquid < 8000
}

type Batch = Int where 1 <= it <= 8000
type Tilt = Int where -111 <= it <= 111
type Slosh = Int where -57 <= it <= 57

// The levels go by the lean, but drops land on a surface in the room, and that's what is drawn.
test "the surface in the room has the jar's liquid under it, and is measured from the lower lip" (
  liquid: Batch,
  tilt: Tilt,
  slosh: Slosh,
) {
  jar = Jar {
    ..Jar(aloft(F64(tilt)), Contents(liquid)),
    slosh: Spring { value: F64(slosh).to_radians() },
  }

  (place, middle, up) = (jar.pose(), jar.surface_middle(), jar.surface_normal())
  lowest_lip = min(place.lip(-1.0).dot(up), place.lip(1.0).dot(up))
  expect jar.liquid_level().is_near(middle.dot(up) - lowest_lip, 1e-6)

  // Each 2 mm square holds 1.6 units.
  var well_under = 0.0, about_under = 0.0
  for across in 0..80 {
    for down in 0..95 {
      square = place.to_room(xy(F64(across) * 0.2 - 7.9, F64(down) * -0.2 - 0.1))
      height = (square - middle).dot(up)
      if height < -0.2 { well_under += 1.6 }
      if height < 0.2 { about_under += 1.6 }
    }
  }

  expect well_under <= F64(liquid) <= about_under
}

test "a centimeter above the lip pours 1,100 units a second, and four pour eight times that" {
  expect weir_flow(1.0) == 1100.0 and weir_flow(4.0) == 8800.0 and weir_flow(-1.0) == 0.0

  // At 45 degrees the surface is 22.6 cm long at the lip, so 865 units more raise it by one.
  var jar = Jar(aloft(45.0), Contents(7040 + 865))
  expect jar.liquid_level().is_near(1.0, 0.01) and jar.pour() == Portion { liquid: 9 }
}

test "a head reaches the lip before the liquid under it, and slides out first" {
  // At 40 degrees this liquid is still 2.3 cm below the lip.
  var jar = Jar(aloft(40.0), Contents(6000, froth: 1200))
  poured = hold(edit jar, aloft(40.0), 5.0)
  expect jar.liquid_level().is_near(-2.3, 0.1)

  // Up to a crown of 3.1 cm there's room for 10,420 units, and these take 10,800. That's 95 units
  // of froth too many, which go in clumps of 12.
  expect poured == Portion { froth: 96 }
}

// What stays in a cup that's given `portion`, once the rest has run over.
fn kept_by_cup(portion: Portion) -> Jar {
  var cup = empty_cup()
  _ = cup.receive(portion, 0)
  for _ in 0..7200 { _ = cup.pour() }
  cup
}

test "the cup holds 2,400 units of liquid" {
  for liquid in [2400, 2410, 8000] { expect kept_by_cup(Portion { liquid }).units() == 2400 }
}

test "100 units of froth make a centimeter in the cup, and it stands 4 cm above the rim" {
  expect kept_by_cup(Portion { froth: 100 }).head_thickness() == 1.0

  // The liquid is 3 cm deep, which leaves room for 7 of froth.
  expect kept_by_cup(Portion { liquid: 1200, froth: 700 }).contents.froth == 700
  expect kept_by_cup(Portion { liquid: 1200, froth: 820 }).contents.froth == 700
}
