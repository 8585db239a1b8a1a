import test_tabs { becomes_true, wait }
import ./feast_helpers { guests, order }
import ./helpers { camera_for, hint, is_chocolate, is_froth, jars, ledger, lift, open_page, tip }
import ./rules/space { xy }

with test_tabs

test "README.md's example pleases the farmer, with or without a pause after each step" {
  set_time_limit(120s)
  pause = each(0s, 3s)
  tab = open_page()
  tab.type("Height", "120")
  wait(pause)
  tab.click("Pour")
  expect becomes_true(12s, () => tab.is_visible("Pour"))
  wait(pause)
  tab.click("Call the guests")
  expect order(tab)[0] == "The farmer wants 1,200 units, head 1.0 cm"
  wait(pause)
  tab.click("Fill the cup")
  expect becomes_true(15s, () => ledger(tab).cup >= 1200)
  tab.click("Fill the cup")
  wait(pause)
  tab.click("Serve")
  expect guests(tab)[0].starts_with("Farmer") and guests(tab)[0].ends_with("Pleased")
}

test "the red jar starts with 12.5 cm of chocolate, and the blue one is empty" {
  tab = open_page()
  camera = camera_for(tab)

  // The bottom of a jar is 1.6 cm thick, so the surface is 14.1 above the floor.
  for y in [5.0, 10.0, 13.5] { expect is_chocolate(tab, camera, -15.0, y) }
  expect not is_chocolate(tab, camera, -15.0, 15.2)
  expect not is_chocolate(tab, camera, 15.0, 6.5)
}

test "a jar that's dragged up stays there, and its bead pours it into the other" {
  set_time_limit(120s)
  tab = open_page()
  mouth = xy(-3.0, 70.0)
  camera = camera_for(tab, aloft: mouth)
  lift(tab, :red, mouth)
  expect is_chocolate(tab, camera, -3.0, 60.0) and not is_chocolate(tab, camera, -15.0, 4.0)
  expect not is_chocolate(tab, camera, 15.0, 6.5)

  tip(tab, mouth, 1.9)
  wait(2s)
  expect is_chocolate(tab, camera, 15.0, 6.5)
}

test "the wheel tips a lifted jar, and what misses makes a puddle" {
  tab = open_page()
  mouth = xy(-42.0, 50.0)
  camera = camera_for(tab, aloft: mouth)
  lift(tab, :red, mouth)
  expect not is_chocolate(tab, camera, -24.0, -0.5)
  for _ in 0..16 {
    tab.scroll_by(jars(), 0.0, 100.0)
    wait(200ms)
  }

  wait(1s)
  expect is_chocolate(tab, camera, -24.0, -0.5)
}

test "Pour empties one jar into the other, and then pours it back" {
  set_time_limit(120s)
  tab = open_page()
  tab.click("Pour")
  expect tab.is_visible("Stop")
  wait(13s)
  camera = camera_for(tab)
  expect is_chocolate(tab, camera, 15.0, 6.5) and not is_chocolate(tab, camera, -15.0, 4.0)

  tab.click("Pour")
  wait(13s)
  expect is_chocolate(tab, camera, -15.0, 4.0) and not is_chocolate(tab, camera, 15.0, 6.5)
}

test "the slider lifts the full jar, and Put down returns it" {
  tab = open_page()
  expect tab.is_disabled("Put down")
  tab.type("Height", "100")
  wait(2s)
  expect tab.is_visible("100 cm")
  expect tab.name_of(jars()) == "The red jar is in the air, above the blue one."
  expect is_chocolate(tab, camera_for(tab, aloft: xy(-15.0, 100.0)), -15.0, 90.0)

  tab.click("Put down")
  wait(3s)
  expect is_chocolate(tab, camera_for(tab), -15.0, 10.0)
}

test "a high pour leaves a head of the counted thickness, which drains away" {
  set_time_limit(120s)
  tab = open_page()
  tab.type("Height", "120")
  tab.click("Pour")
  wait(13s)

  // About 760 units of froth make 4.7 cm, on 11.2 of liquid and the 1.6 of the jar's bottom.
  camera = camera_for(tab)
  expect is_chocolate(tab, camera, 15.0, 11.8)
  for y in [13.6, 15.0, 17.3] { expect is_froth(tab, camera, 15.0, y) }
  expect not is_froth(tab, camera, 15.0, 20.2)

  wait(60s)
  expect is_chocolate(tab, camera, 15.0, 12.8) and not is_froth(tab, camera, 15.0, 15.9)
}

test "when everything is spilled there's nothing to pour, until a fresh batch" {
  set_time_limit(120s)
  tab = open_page()
  mouth = xy(-25.0, 50.0)
  lift(tab, :red, mouth)
  tip(tab, mouth, -1.9)
  wait(2s)
  expect ledger(tab).spilled == 8000 and tab.is_disabled("Pour")
  expect hint(tab) == "It's all on the floor. Start over with a fresh batch."

  tab.click("Start over")
  expect ledger(tab).red == 8000 and tab.is_enabled("Pour")
}
