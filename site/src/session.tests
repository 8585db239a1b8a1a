import test_tabs { BrowserTab, becomes_true, css, wait }
import ./helpers { camera_for, fill_to, jars, ledger, open_feast, open_page, point_at }
import ./rules/space { xy }

with test_tabs

// Starts a pour from 30 cm, and presses on the jar near its lip. Returns the pixel that's pressed.
fn take_pouring_jar(tab: BrowserTab) -> Vector {
  tab.press("left")
  tab.click("Pour")
  wait(3s)
  pixel = camera_for(tab, aloft: xy(3.0, 30.0)).to_screen(xy(7.0, 30.0))
  tab.point_at(jars(), pixel.x, pixel.y)
  tab.pointer_down()
  pixel
}

test "Pour's jar can be dragged to the top, and still empties into the other" {
  set_time_limit(300s)
  (wander, steps, lets_go) =
    each((0.0, 9, false), (-20.0, 9, false), (20.0, 9, false), (0.0, 9, true), (20.0, 2, true))

  tab = open_page()
  from = take_pouring_jar(tab)
  to = xy(from.x + wander * camera_for(tab, aloft: xy(3.0, 30.0)).scale, 2.0)
  for step in 1..=steps {
    wait(100ms)
    pixel = from.mix(to, F64(step) / F64(steps))
    tab.point_at(jars(), pixel.x, pixel.y)
  }

  if lets_go { tab.pointer_up() }
  wait(1s)
  expect tab.is_visible("120 cm")
  expect becomes_true(12s, () => tab.is_visible("Pour"))
  expect ledger(tab).red == 0 and ledger(tab).spilled < 100
}

test "the jar that fills the cup isn't dragged off it" {
  set_time_limit(120s)
  tab = open_feast()
  fill_to(tab, 300)
  near = camera_for(tab, aloft: xy(-13.0, 30.0))
  point_at(tab, near, xy(-12.0, 28.0))
  tab.pointer_down()
  point_at(tab, near, xy(-32.0, 28.0))
  expect tab.count(css("#jars.grabbing")) == 1
  expect becomes_true(3s, () => ledger(tab).cup >= 1200)
  expect ledger(tab).spilled < 50
}
