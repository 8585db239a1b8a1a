import test_tabs { wait }
import ../helpers { camera_for, colors_along, open_page }
import ../rules/drop { Form }
import ../twin { Twin }

with test_tabs

test "the stream is drawn from the lip down to the jar, and narrows on the way" {
  set_time_limit(120s)
  tab = open_page()
  tab.type("Height", "100")
  tab.click("Pour")
  wait(6s)

  // The lip is at 4.4 cm. The stream leaves at 22 cm/s, and so has gone 4 by 90 and 10 by 35.
  camera = camera_for(tab, aloft: xy(-3.6, 100.0))
  high = colors_along(tab, camera, xy(4.5, 90.0), xy(12.5, 90.0))
  low = colors_along(tab, camera, xy(10.5, 35.0), xy(18.5, 35.0))
  expect high.size > low.size > 0
  expect (high + low).all(color => color.r > color.g > color.b)
}

// The drops of one form that are between the two jars, where there's nothing else on the canvas.
fn in_the_open(twin: Twin, form: Form) -> List<Drop> {
  twin.kitchen.drops.filter(drop => drop.form == form and 24.0 < drop.position.y < 112.0)
}

test "a thin stream is drawn as an unbroken thread, and then as beads with gaps between them" {
  set_time_limit(120s)
  var twin = Twin()
  twin.pour_from(120)
  twin.run(3300ms)
  twin.enlarge()

  threads = in_the_open(twin, :thread)
  expect threads.size > 20
  for i in 1..threads.size {
    between = threads[i].position.mix(threads[i - 1].position, 0.5)
    expect twin.color_at(between).a > 200 and twin.is_bare(between + xy(1.0, 0.0))
  }

  // Here a bead has 4 units or more, and so a radius of 0.4 to 0.8 cm.
  beads = in_the_open(twin, :bead).filter(bead => bead.source is not none)
  expect beads.size >= 6 and beads[0].position.y < 35.0
  for bead in beads {
    expect twin.is_chocolate(bead.position + xy(0.25, 0.0))
    expect twin.is_bare(bead.position + xy(1.5, 0.0))
  }

  for i in 1..beads.size {
    (above, below) = (beads[i].position, beads[i - 1].position)
    if above.y - below.y > 3.0 { expect twin.is_bare(above.mix(below, 0.5)) }
  }
}

test "a thick stream is drawn without a break, and narrows as it falls" {
  set_time_limit(120s)
  var twin = Twin()
  twin.pour_from(120)
  twin.run(6s)
  twin.enlarge()

  threads = in_the_open(twin, :thread)
  expect threads[0].position.y < 28.0 and threads.size > 50
  for i in 1..threads.size {
    between = threads[i].position.mix(threads[i - 1].position, 0.5)
    expect twin.is_chocolate(between + xy(0.1, 0.0))
  }

  // It only begins to swell and neck once it's well on its way to pinching off.
  smooth = threads.filter(thread => thread.pinch < 0.5)
  widths = smooth.map(thread => painted_width(twin, thread.position))
  for i, thread in smooth { expect widths[i].is_near(thread.width(), 0.2) }
  expect widths[widths.size - 1] > 1.3 * widths[0]
}

fn painted_width(twin: Twin, middle: Vector) -> F64 {
  var width = 0.0
  for step in -24..=24 {
    if twin.color_at(middle + xy(0.05 * F64(step), 0.0)).a > 128 { width += 0.05 }
  }

  width
}
