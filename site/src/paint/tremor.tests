import ../rules/contents { Contents, Portion }
import ../rules/kitchen { Landing }

test "a plunge churns the jar that it lands in, and the churn dies away" {
  jar = Jar(Glaze.red.home(), Contents(4000))
  portion = Portion { liquid: 10 }
  plunge = Report { landings: [Landing { jar: :red, x: -12.0, portion, speed: 300 }] }
  var red = Tremor {}, blue = Tremor {}
  for now in 0..120 {
    red.step(:red, jar, plunge, now)
    blue.step(:blue, jar, plunge, now)
  }

  expect red.churn.is_near(1.0, 0.01) and red.plunge_x.is_near(3.0, 0.01)
  expect red.sway.speed != 0.0 and blue == Tremor {}

  for now in 0..600 { red.step(:red, jar, Report {}, now) }
  expect red.churn < 0.001 and red.sway.value.abs() < 0.001
}
