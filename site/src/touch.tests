// The stage under one finger or two.
import test_tabs { BrowserTab, css, wait }
import ./camera { Camera }
import ./helpers { camera_for, is_chocolate, jars, ledger, lift, open_phone }
import ./rules/grip { bead_of }
import ./rules/pose { Pose }
import ./rules/space { Vector, xy }

with test_tabs

fn touch(tab: BrowserTab, camera: Camera, point: Vector, finger: Int = 1) {
  pixel = camera.to_screen(point)
  tab.finger_down(jars(), pixel.x, pixel.y, finger: finger)
}

fn slide(tab: BrowserTab, camera: Camera, point: Vector, finger: Int = 1) {
  pixel = camera.to_screen(point)
  tab.finger_move(jars(), pixel.x, pixel.y, finger: finger)
}

test "a finger lifts a jar, and tips it by the bead" {
  set_time_limit(120s)
  tab = open_phone()
  mouth = xy(-3.0, 70.0)
  far = camera_for(tab, aloft: mouth)
  touch(tab, camera_for(tab), xy(-15.0, 10.6))
  slide(tab, far, xy(-3.0, 60.0))
  wait(4s)
  tab.finger_up()
  expect tab.is_visible("70 cm")

  touch(tab, far, bead_of(Pose { mouth }))
  slide(tab, far, bead_of(Pose { mouth, tilt: 45.0.to_radians() }))
  wait(5s)

  // At 45 degrees the jar holds 7,040 units, and a little more sloshes out on the way there.
  expect 6700 < ledger(tab).red < 7100 and ledger(tab).blue > 800
}

test "on a phone, the bead of a jar that's tipped at arm's length is still on the screen" {
  set_time_limit(120s)
  tab = open_phone()
  mouth = xy(-44.0, 60.0)
  lift(tab, :red, mouth)
  for _ in 0..42 { tab.press("t") }
  wait(2s)

  // It's a finger's only way to tip the jar back.
  pixel = camera_for(tab, aloft: mouth).to_screen(bead_of(Pose { mouth, tilt: 42.0 * 0.03 }))
  expect pixel.x > 0.0
  jade = tab.color_at(jars(), pixel.x, pixel.y)
  expect jade.a == 255 and jade.g > jade.r + 60
}

test "a second finger doesn't steal the drag, or end it" {
  tab = open_phone()
  near = camera_for(tab)
  touch(tab, near, xy(-15.0, 10.6))
  touch(tab, near, xy(15.0, 10.6), finger: 2)
  slide(tab, near, xy(15.0, 50.0), finger: 2)
  tab.finger_up(finger: 2)

  far = camera_for(tab, aloft: xy(-15.0, 70.0))
  slide(tab, far, xy(-15.0, 60.0))
  wait(4s)
  expect is_chocolate(tab, far, -15.0, 60.0)
}

test "a tap on a picture chooses that guest, unless a jar or its bead is in front of it" {
  set_time_limit(120s)
  tab = open_phone()
  tab.tap("Call the guests")
  wait(200ms)
  near = camera_for(tab)
  touch(tab, near, xy(20.0, 44.0))
  tab.finger_up()
  wait(1s)
  expect tab.has_text(css("#wish"), "The king") and tab.is_disabled("Put down")
  expect is_chocolate(tab, near, -15.0, 4.0)

  // The jar covers the farmer's face, and is then lifted until only its bead does.
  var camera = near, hold = xy(-15.0, 10.6)
  for mouth in [xy(-20.0, 54.0), xy(-20.0, 70.0)] {
    touch(tab, camera, hold)
    (camera, hold) = (camera_for(tab, aloft: mouth), mouth - xy(0.0, 10.0))
    slide(tab, camera, hold)
    wait(4s)
    tab.finger_up()
    expect tab.is_visible("{mouth.y.to_fixed(0)} cm")

    touch(tab, camera, xy(-20.0, 44.0))
    expect tab.count(css("#jars.grabbing")) == 1 and tab.has_text(css("#wish"), "The king")
    tab.finger_up()
  }
}

test "a second finger chooses a guest while the first drags a jar, but not through the jar" {
  set_time_limit(120s)
  tab = open_phone()
  tab.tap("Call the guests")
  wait(200ms)
  far = camera_for(tab, aloft: xy(-20.0, 54.0))
  touch(tab, camera_for(tab), xy(-15.0, 10.6))
  slide(tab, far, xy(-20.0, 44.0))
  wait(4s)
  for x in [10.0, -20.0] {
    touch(tab, far, xy(x, 38.0), finger: 2)
    tab.finger_up(finger: 2)
    expect tab.has_text(css("#wish"), "The priest")
  }

  slide(tab, camera_for(tab, aloft: xy(-20.0, 70.0)), xy(-20.0, 60.0))
  wait(4s)
  expect tab.is_visible("70 cm")
}

test "an interrupted touch leaves the jar where it is, and the next touch works" {
  tab = open_phone()
  far = camera_for(tab, aloft: xy(-15.0, 70.0))
  touch(tab, camera_for(tab), xy(-15.0, 10.6))
  slide(tab, far, xy(-15.0, 60.0))
  wait(4s)
  tab.cancel_touch()
  wait(1s)
  expect is_chocolate(tab, far, -15.0, 60.0)

  touch(tab, far, xy(-15.0, 60.0), finger: 2)
  slide(tab, far, xy(-15.0, 2.0), finger: 2)
  tab.finger_up(finger: 2)
  expect tab.is_disabled("Put down")
}
