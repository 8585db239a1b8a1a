// The small movements in a jar, such as ripples and the head's jiggle. They're only for the eye,
// and never move any chocolate.
import ../rules/glaze { Glaze }
import ../rules/jar { Jar }
import ../rules/kitchen { Kitchen, Report }
import ../rules/luck { Purpose }
import ../rules/space { Vector, side_of, tick, xy }
import ../rules/spring { Spring }
import ../rules/vessel { Vessel }

pub data Tremor {
  // How hard the stream is plunging, from 0 to about 1, and how far from the jar's middle.
  churn: F64 = 0.0,
  plunge_x: F64 = 0.0,

  // How fast the plunge is making froth, on the same scale.
  aeration: F64 = 0.0,

  // How far the top of the head has swayed to the right, and how much it has stretched upward.
  sway: Spring = Spring {},
  stretch: Spring = Spring {},

  // How far the head's bubbles have slid to the right, in centimeters.
  slide: F64 = 0.0,

  last_velocity: Vector = xy(0.0, 0.0),
}

pub data Tremors { red: Tremor = Tremor {}, blue: Tremor = Tremor {}, cup: Tremor = Tremor {} }

pub fn Tremors.of(self, glaze: Glaze) -> Tremor {
  if glaze == :red { @red } else { @blue }
}

pub fn Tremors.step(edit self, kitchen: Kitchen, report: Report) {
  @red.step(:red, kitchen.jar(:red), report, kitchen.ticks)
  @blue.step(:blue, kitchen.jar(:blue), report, kitchen.ticks)
  @cup.step(:cup, kitchen.cup(), report, kitchen.ticks)
}

fn Tremor.step(edit self, vessel: Vessel, jar: Jar, report: Report, now: Int) {
  var momentum = 0.0, whipped = 0.0
  for landing in report.landings {
    if landing.vessel != vessel { continue }
    momentum += F64(landing.portion.units() * landing.speed)
    whipped += F64(landing.whipped)
    @plunge_x += 0.15 * (landing.x - jar.surface_middle().x - @plunge_x)
  }

  @churn += 0.05 * (min(momentum / 3000.0, 1.2) - @churn)
  @aeration += 0.025 * (min(whipped / 1.4, 1.5) - @aeration)

  // The head lags behind a jar that's moved, and is drummed on by the stream.
  jolt = jar.velocity() - @last_velocity
  @last_velocity = jar.velocity()
  @sway.speed += 2.2 * @churn * (Purpose.head_sway.chance(now) - 0.5) - 0.1 * jolt.x
  @stretch.speed += 0.5 * @churn * (Purpose.head_stretch.chance(now) - 0.5) - 0.012 * jolt.y
  @sway.pull(0.0, 15.0, 0.09)
  @stretch.pull(0.0, 19.0, 0.09)

  if jar.contents.froth > 0 and jar.froth_level() > 0.0 {
    @slide += side_of(jar.lean()) * min(jar.froth_rate() / 70.0, 12.0) * tick
  }
}

// The height of the ripples that spread from the plunge, at `x` from the middle of the jar.
pub fn Tremor.ripple(self, x: F64, time: F64) -> F64 {
  distance = (x - @plunge_x).abs()
  dimple = -1.1 * (-distance * distance / 1.2).exp()
  @churn * (dimple + 0.38 * (1.5 * distance - 21.0 * time).sin() / (1.0 + 0.2 * distance))
}
