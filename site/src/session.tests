import test_tabs { BrowserTab, becomes_true, css, wait }
import ./feast_helpers { fill_a_cup, fill_to, open_feast }
import ./helpers { camera_for, hint, jars, ledger, open_page, point_at }
import ./rules/space { xy }

with test_tabs

// Starts a pour from 30 cm, and presses on the jar near its lip. Returns the pixel that's pressed.
fn take_pouring_jar(tab: BrowserTab) -> Vector {
  tab.press("left")
  tab.click("Pour")
  wait(3s)
  pixel = camera_for(tab, aloft: xy(3.0, 30.0)).to_screen(xy(7.0, 30.0))
  tab.point_at(jars(), pixel.x, pixel.y)
  tab.pointer_down()
  pixel
}

test "Pour's jar can be dragged to the top, and still empties into the other" {
  set_time_limit(300s)
  (wander, steps, lets_go) =
    each((0.0, 9, false), (-20.0, 9, false), (20.0, 9, false), (0.0, 9, true), (20.0, 2, true))

  tab = open_page()
  from = take_pouring_jar(tab)
  to = xy(from.x + wander * camera_for(tab, aloft: xy(3.0, 30.0)).scale, 2.0)
  for step in 1..=steps {
    wait(100ms)
    pixel = from.mix(to, F64(step) / F64(steps))
    tab.point_at(jars(), pixel.x, pixel.y)
  }

  if lets_go { tab.pointer_up() }
  wait(1s)
  expect tab.is_visible("120 cm")
  expect becomes_true(12s, () => tab.is_visible("Pour"))
  expect ledger(tab).red == 0 and ledger(tab).spilled < 100
}

test "the jar that fills the cup isn't dragged off it" {
  set_time_limit(120s)
  tab = open_feast()
  fill_to(tab, 300)
  near = camera_for(tab, aloft: xy(-13.0, 30.0))
  point_at(tab, near, xy(-12.0, 28.0))
  tab.pointer_down()
  point_at(tab, near, xy(-32.0, 28.0))
  expect tab.count(css("#jars.grabbing")) == 1
  expect becomes_true(3s, () => ledger(tab).cup >= 1200)
  expect ledger(tab).spilled < 50
}

fn expect_pour_to_finish(tab: BrowserTab) {
  expect tab.is_visible("Stop")
  expect becomes_true(15s, () => tab.is_visible("Pour"))
  expect ledger(tab).red == 0
}

test "calling the guests leaves Pour at its work" {
  set_time_limit(120s)
  tab = open_page()
  tab.type("Height", "90")
  tab.click("Pour")
  wait(4s)
  tab.click("Call the guests")
  wait(1s)
  expect_pour_to_finish(tab)
  expect tab.texts(css(".pours li span")) == ["1", "from 90 cm"]
  expect ledger(tab).spilled < 10 and ledger(tab).blue + ledger(tab).froth > 7990
}

test "serving leaves Pour at its work" {
  set_time_limit(120s)
  tab = open_feast()
  fill_a_cup(tab, units: 600)
  wait(1s)
  tab.click("Pour")
  wait(3s)
  tab.press("s")
  expect tab.texts(css(".guests li:first-child b")) == ["Too little"]
  expect_pour_to_finish(tab)
  now = ledger(tab)
  expect now.blue + now.froth + now.served > 7990
}

test "Pour's jar can be dragged no lower than 30 cm, and pours on when it's let go there" {
  set_time_limit(120s)
  tab = open_page()
  tab.type("Height", "90")
  tab.click("Pour")
  wait(4s)
  far = camera_for(tab, aloft: xy(-3.0, 90.0))
  pixel = far.to_screen(xy(0.0, 90.0))
  tab.point_at(jars(), pixel.x, pixel.y)
  tab.pointer_down()
  tab.point_at(jars(), pixel.x, far.height - 2.0)
  wait(200ms)
  tab.pointer_up()
  expect tab.is_visible("30 cm")
  expect_pour_to_finish(tab)
  expect ledger(tab).spilled < 10
}

test "Height that's set while the cup fills is for the next pour" {
  set_time_limit(120s)
  tab = open_feast()
  fill_to(tab, 300)
  expect hint(tab) == "Press Fill the cup again when the cup has 1,200 units."
  tab.type("Height", "100")
  expect becomes_true(5s, () => ledger(tab).cup >= 1200)
  expect hint(tab) == "That's enough. Press Fill the cup again to stop, and then Serve."
  tab.press("f")
  wait(2s)
  tab.click("Pour")
  expect_pour_to_finish(tab)
  expect tab.texts(css(".pours li span")) == ["2", "from 100 cm", "1", "from 30 cm"]
}

test "a right click on the other jar leaves Pour running, and a left click ends it" {
  set_time_limit(120s)
  tab = open_page()
  tab.click("Pour")
  wait(3s)
  point_at(tab, camera_for(tab, aloft: xy(0.0, 60.0)), xy(15.0, 10.0))
  if each(true, false) {
    tab.right_click(jars())
    expect_pour_to_finish(tab)
  } else {
    tab.pointer_down()
    tab.pointer_up()
    expect tab.is_visible("Pour")
    wait(4s)
    expect ledger(tab).red > 5000 and ledger(tab).falling == 0
  }
}
