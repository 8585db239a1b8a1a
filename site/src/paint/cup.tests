import test_tabs { wait }
import ../feast_helpers { fill_a_cup, open_feast }
import ../helpers { camera_for, is_chocolate, is_froth, jars }
import ../twin { Twin }

with test_tabs

test "the cup is only painted from the call until Start over" {
  var twin = Twin()
  twin.run(200ms)
  expect twin.is_bare(xy(0.0, 3.0))
  twin.tab.click("Call the guests")
  twin.run(200ms)
  for x in [-5.3, 0.0, 5.3] {
    color = twin.color_at(xy(x, 3.0))
    expect color.a == 255 and color.g > color.r
  }

  twin.tab.click("Start over")
  twin.run(200ms)
  expect twin.is_bare(xy(0.0, 3.0))
}

test "the cup's liquid and its head are painted as deep as they're counted" {
  set_time_limit(120s)
  tab = open_feast()
  tab.type("Height", "120")
  tab.click("Pour")
  wait(11s)
  fill_a_cup(tab)
  wait(2s)

  // About 1,150 units of liquid come up to 3.9 cm above the floor, and 210 of froth to 6.
  camera = camera_for(tab)
  for x in [-4.5, 0.0, 4.5] { expect is_chocolate(tab, camera, x, 3.0) }
  expect is_froth(tab, camera, 1.0, 5.2) and not is_froth(tab, camera, 1.0, 7.2)
  expect tab.name_of(jars()) == "A cup stands on the floor, between a red jar and a blue."
}
