import test_tabs
import ./helpers { camera_for, is_chocolate, open_page }

with test_tabs

test "the red jar starts with 12.5 cm of chocolate, and the blue one is empty" {
  tab = open_page()
  camera = camera_for(tab)

  // The bottom of a jar is 1.6 cm thick, so the surface is 14.1 above the floor.
  for y in [5.0, 10.0, 13.5] { expect is_chocolate(tab, camera, -15.0, y) }
  expect not is_chocolate(tab, camera, -15.0, 15.2)
  expect not is_chocolate(tab, camera, 15.0, 6.5)
}
