const far_away = 500.0

fn aloft(tilt: F64, x: F64 = 0.0) -> Pose { Pose { mouth: xy(x, 80.0), tilt: tilt.to_radians() } }

// Holds the jar toward `goal`, and returns all that came out.
fn hold(edit jar: Jar, goal: Pose, seconds: F64) -> Portion {
  var poured = Portion {}
  for _ in 0..(seconds / tick).round().to_int_clamped() {
    portion = jar.pour()
    poured.liquid += portion.liquid
    poured.froth += portion.froth
    jar.follow(goal, far_away)
  }

  poured
}

test "nothing pours until the surface reaches the lip" {
  var jar = Jar(aloft(39.0), Contents(8000))
  expect hold(edit jar, aloft(39.0), 5.0) == Portion {}
}

test "a tipped jar pours until its surface is back at the lip" {
  // At 45 degrees it holds its 16 × 19 cm less a triangle of 16 × 16 / 2, which is 7,040 units.
  var jar = Jar(aloft(45.0), Contents(8000))
  _ = hold(edit jar, aloft(45.0), 60.0)
  expect 7040 <= jar.contents.liquid <= 7045
}

test "a jar that's tipped right over gives up every unit, on either side" {
  tilt = each(-110.0, 110.0)
  var jar = Jar(aloft(0.0), Contents(6501, froth: 1499))
  expect hold(edit jar, aloft(tilt), 8.0) == Portion { liquid: 6501, froth: 1499 }
  expect jar.outflow_velocity().x.sign() == tilt.sign()
}

test "a head stands 4 cm above the rim, and any more slumps off" {
  // These make 9 cm of liquid under 14 cm of froth, in a jar that's 19 deep.
  var standing = Jar(aloft(0.0), Contents(5760, froth: 2240))
  expect hold(edit standing, aloft(0.0), 10.0) == Portion {}

  var too_tall = Jar(aloft(0.0), Contents(5760, froth: 2720))
  expect hold(edit too_tall, aloft(0.0), 20.0) == Portion { froth: 480 }
}

test "a push to the right sends the liquid up the left side, and it settles again" {
  var jar = Jar(aloft(0.0), Contents(8000))
  expect hold(edit jar, aloft(0.0, x: 25.0), 0.1) == Portion {}
  expect jar.lean() < -0.1
  expect hold(edit jar, aloft(0.0, x: 25.0), 8.0) == Portion {}
  expect jar.lean().abs() < 0.001
}

test "shaking an upright jar slops chocolate over its lip" {
  var jar = Jar(aloft(0.0), Contents(8000))
  for _ in 0..4 {
    _ = hold(edit jar, aloft(0.0, x: 15.0), 0.35)
    _ = hold(edit jar, aloft(0.0, x: -15.0), 0.35)
  }

  expect jar.contents.liquid < 8000
}
