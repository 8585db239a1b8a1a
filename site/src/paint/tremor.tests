import ../rules/contents { Contents, Portion }
import ../rules/landing { Landing }
import ../rules/pose { Pose }

test "a plunge churns the jar that it lands in, and the churn dies away" {
  jar = Jar(Glaze.red.home(), Contents(4000))
  portion = Portion { liquid: 10 }
  plunge = Report { landings: [Landing { vessel: :red, x: -12.0, portion, speed: 300 }] }
  var red = Tremor {}, blue = Tremor {}
  for now in 0..120 {
    red.step(:red, jar, plunge, now)
    blue.step(:blue, jar, plunge, now)
  }

  expect red.churn.is_near(1.0, 0.01) and red.plunge_x.is_near(3.0, 0.01)
  expect red.sway.speed != 0.0 and red.stretch.speed != 0.0 and blue == Tremor {}

  for now in 0..600 { red.step(:red, jar, Report {}, now) }
  expect red.churn < 0.001 and red.sway.value.abs() < 0.001
}

// The tremor at each tick of four seconds, while a jar with a head is moved by `offset`.
fn while_moved(offset: Vector) -> List<Tremor> {
  var jar = Jar(Pose { mouth: xy(0.0, 60.0) }, Contents(3000, froth: 800))
  var tremor = Tremor {}, history = List<Tremor>()
  for now in 0..480 {
    jar.follow(Pose { mouth: xy(0.0, 60.0) + offset }, 500.0)
    tremor.step(:red, jar, Report {}, now)
    history.push(tremor)
  }

  history
}

test "a head lags behind a jar that's pushed, swings back past upright, and settles" {
  sways = while_moved(xy(10.0, 0.0)).map(tremor => tremor.sway.value)
  expect sways[8] < -0.2 and sways.any(sway => sway > 0.2) and sways[479].abs() < 0.01
}

test "a head is squashed as its jar is lifted, and springs back" {
  stretches = while_moved(xy(0.0, 20.0)).map(tremor => tremor.stretch.value)
  expect stretches[8] < -0.04 and stretches.any(stretch => stretch > 0.04)
  expect stretches[479].abs() < 0.001
}

test "a head slides toward the lip that it overhangs, and otherwise stays put" {
  (tilt, direction) = each((0.9, 1.0), (-0.9, -1.0), (0.2, 0.0))
  jar = Jar(Pose { mouth: xy(0.0, 60.0), tilt }, Contents(6000, froth: 800))
  var tremor = Tremor {}
  for now in 0..120 { tremor.step(:red, jar, Report {}, now) }
  expect if direction == 0.0 { tremor.slide == 0.0 } else { tremor.slide * direction > 1.0 }
}
