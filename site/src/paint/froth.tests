import test_tabs { TestColor }
import ../helpers
import ../rules/contents { Contents }
import ../rules/glaze { Glaze }
import ../rules/pose { Pose }
import ../rules/spring { Spring }
import ../twin { Twin }

// The gloss on a splash has the color of froth too, but is too small to pass for a head.
fn is_head(twin: Twin, x: F64, y: F64) -> Bool {
  [0.0, 0.2, 0.4].all(down => helpers.is_froth(twin.tab, twin.camera, x, y - down))
}

// The height of the top of the blue jar's head, at four places that are clear of the stream.
fn skyline(twin: Twin) -> List<F64> {
  [10.0, 12.0, 14.0, 20.0].map(x => {
    var y = 19.5
    while not is_head(twin, x, y) {
      y -= 0.05
      expect y > 10.0
    }

    y
  })
}

// The furthest that any part of the head sinks from one frame to the next, in half a second.
fn deepest_dip(edit twin: Twin) -> F64 {
  var deepest = 0.0, before = skyline(twin)
  for _ in 0..5 {
    twin.run(100ms)
    now = skyline(twin)
    for i, y in now { deepest = max(deepest, before[i] - y) }
    before = now
  }

  deepest
}

test "the head jiggles under the stream, and settles once that stops" with test_tabs {
  set_time_limit(120s)
  var twin = Twin()
  twin.pour_from(120)
  twin.run(8500ms)
  twin.enlarge()

  // The head is growing, so it only sinks anywhere if it's shaken.
  expect deepest_dip(edit twin) > 0.4
  twin.tab.resize(1280, 800)
  twin.run(5s)
  twin.enlarge()
  expect deepest_dip(edit twin) < 0.25
}

// This is paler than the gloss on a stream.
fn is_tan(color: TestColor) -> Bool { color.a > 200 and color.r > 170 and color.g > 112 }

// The share of a head's larger bubbles that are painted where `tremor` would put them. Each is
// known by its white glint.
fn share_in_place(
  twin: Twin,
  glaze: Glaze,
  tremor: Tremor,
  color_at: fn(Vector) -> TestColor,
) -> F64 {
  (jar, time) = (twin.kitchen.jar(glaze), twin.kitchen.seconds())
  var bubbles = 0, found = 0
  for puff in head_puffs(jar, jar.froth_level() - jar.liquid_level(), tremor, time) {
    size = bubble_radius(puff, time)
    if size < 0.25 or puff.height < 0.3 or jar.pose().to_jar(puff.center).x.abs() > 7.0 { continue }
    bubbles += 1
    if color_at(puff.center + xy(-0.35, 0.38) * size).b > 200 { found += 1 }
  }

  expect bubbles >= 5
  F64(found) / F64(bubbles)
}

test "the close-up shows the same trembling head as the stage" with test_tabs {
  set_time_limit(120s)
  var twin = Twin()
  twin.pour_from(120)
  twin.run(8500ms)
  twin.enlarge()
  expect share_in_place(twin, :blue, twin.tremors.blue, point => twin.color_at(point)) == 1.0

  // The close-up only appears if the stage is low enough to need it.
  twin.tab.resize(2400, 1500)
  twin.run(500ms)
  expect share_in_place(twin, :blue, twin.tremors.blue, point => in_lens(twin, point)) == 1.0
  expect share_in_place(twin, :blue, Tremor {}, point => in_lens(twin, point)) < 0.3
}

// The color of a point of the room, while the close-up shows the blue jar.
fn in_lens(twin: Twin, point: Vector) -> TestColor {
  helpers.color_in_lens(twin.tab, point - xy(Glaze.blue.home_x, 0.0))
}

test "with the next pour the head slides to the lip, and crosses in clumps" with test_tabs {
  set_time_limit(120s)
  var twin = Twin()
  twin.pour_from(120)
  twin.run(13s)
  twin.pour_from(70)
  twin.run(3s)
  twin.enlarge()

  // The blue jar pours to the left.
  (tremor, unslid) = (twin.tremors.blue, Tremor { ..twin.tremors.blue, slide: 0.0 })
  expect tremor.slide < -1.0
  expect share_in_place(twin, :blue, tremor, point => twin.color_at(point)) == 1.0
  expect share_in_place(twin, :blue, unslid, point => twin.color_at(point)) < 0.3

  clumps = twin.kitchen.drops.filter(drop => drop.form == :clump and 23.0 < drop.position.y < 66.0)
  expect clumps.size >= 2
  for clump in clumps {
    around = [xy(0.0, 0.5), xy(0.0, -0.5), xy(0.3, 0.0), xy(-0.3, 0.0)]
    expect around.all(offset => is_tan(twin.color_at(clump.position + offset)))
  }
}

// How far `tremor` moves the puff at the top of the middle of a 6 cm head, and one near its base.
fn shifts(tremor: Tremor) -> (Vector, Vector) {
  jar = Jar(Glaze.red.home(), Contents(5000, froth: 960))
  (still, moved) = (head_puffs(jar, 6.0, Tremor {}, 0.0), head_puffs(jar, 6.0, tremor, 0.0))
  [top, base] = [0, 5].map(seed => center_of(moved, seed) - center_of(still, seed))
    else panic("there are two seeds")
  (top, base)
}

fn center_of(puffs: [Puff], seed: Int) -> Vector {
  puffs.first_where(puff => puff.seed == seed)?.center else panic("the puff isn't there")
}

test "a sway leans the top of the head, and leaves its base" {
  (top, base) = shifts(Tremor { sway: Spring { value: 1.0 } })
  expect 0.8 < top.x <= 1.0 and top.y == 0.0 and base.length() < 0.1
}

test "a stretch raises the top of the head, and a plunge dents it" {
  expect shifts(Tremor { stretch: Spring { value: 0.1 } }).0.y.is_near(0.6, 1e-9)
  expect shifts(Tremor { churn: 0.5 }).0.y < -0.9
}

test "a slide carries the whole head along" {
  (top, base) = shifts(Tremor { slide: -0.5 })
  expect top.x.is_near(-0.5, 1e-9) and base.x.is_near(-0.5, 1e-9)
}

test "a head rides on the slope of a slosh" {
  side = each(-1.0, 1.0)
  var jar = Jar(Pose { mouth: xy(0.0, 60.0) }, Contents(5000, froth: 480))
  for _ in 0..15 { jar.follow(Pose { mouth: xy(-60.0 * side, 60.0) }, 500.0) }
  expect jar.lean() * side > 0.3

  // A seed is 32 times the column, plus the row. These two are 4.2 cm each side of the middle.
  puffs = head_puffs(jar, 3.0, Tremor {}, 0.0)
  across = center_of(puffs, 4 * 32) - center_of(puffs, 508 * 32)
  expect across.y.atan2(across.x).is_near(jar.lean(), 0.06)
}
