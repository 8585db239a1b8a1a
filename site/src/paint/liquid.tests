import test_tabs
import ../twin { Twin }

with test_tabs

// A jar's outline has lines of a chocolate color too, but no patch of it that's this large.
fn is_pool(twin: Twin, point: Vector) -> Bool {
  [xy(0.0, 0.0), xy(-0.5, 0.0), xy(0.5, 0.0), xy(0.0, -0.5), xy(0.0, 0.5)].all(
    offset => twin.is_chocolate(point + offset)
  )
}

// Shakes the upright red jar until it's slopping over the lip on `side`.
fn shake(edit twin: Twin, side: F64) {
  twin.lift_to(70)
  twin.run(1500ms)
  twin.grab(xy(-15.0, 60.0))
  for frame in 0..30 {
    twin.drag_to(xy(-15.0 + if frame % 7 < 3 { -14.0 } else { 14.0 }, 60.0))
    twin.run(100ms)
    jar = twin.kitchen.jar(:red)
    if jar.liquid_level() > 0.0 and (jar.lip().x - jar.pose().mouth.x) * side > 0.0 { return }
  }

  panic("it never slopped")
}

test "a slosh is drawn high at the lip that it's slopping over, and low at the other" {
  set_time_limit(120s)
  side = each(-1.0, 1.0)
  var twin = Twin()
  shake(edit twin, side)

  // At rest the surface is 6.5 cm below the rim. If it reaches one lip, it's 13 below the other.
  mouth = twin.kitchen.jar(:red).pose().mouth
  expect is_pool(twin, mouth + xy(6.0 * side, -3.5))
  for y in [-3.5, -6.0, -9.0] { expect not is_pool(twin, mouth + xy(-6.0 * side, y)) }
  expect is_pool(twin, mouth + xy(-6.0 * side, -17.0))
}

test "in a tipped jar the surface is drawn level, and just above the lip that it pours from" {
  set_time_limit(120s)
  var twin = Twin()
  twin.pour_from(60)
  twin.run(5s)
  lip = twin.kitchen.jar(:red).lip()
  expect twin.kitchen.jar(:red).pose().tilt > 0.9

  // The full flow is 1.35 cm deep at the lip.
  for back in [5.0, 10.0, 15.0] {
    expect is_pool(twin, lip + xy(-back, 0.0)) and not is_pool(twin, lip + xy(-back, 2.5))
  }
}

// How many points of the blue jar's pool, from 2 to 6 cm below its surface, are paler than liquid.
fn bubbles_seen(twin: Twin) -> Int {
  middle = twin.kitchen.jar(:blue).surface_middle()
  var count = 0
  for across in -12..=12 {
    for down in 8..24 {
      point = middle + xy(F64(across), -F64(down)) / 4.0
      if twin.color_at(point).g > 75 { count += 1 }
    }
  }

  count
}

test "a high pour is seen to drive bubbles down into the liquid, and a low one isn't" {
  set_time_limit(120s)
  (height, is_aerated) = each((120, true), (30, false))
  var twin = Twin()
  twin.pour_from(height)
  twin.run(8s)
  twin.enlarge()
  expect twin.kitchen.jar(:blue).contents.liquid > 4500 and twin.kitchen.drops.size > 10
  expect if is_aerated { bubbles_seen(twin) > 10 } else { bubbles_seen(twin) == 0 }
}
