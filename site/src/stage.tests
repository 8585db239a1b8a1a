import test_tabs { BrowserTab, TestColor, css, open_blank_tab, wait }
import ./helpers { camera_for, fill_to, is_chocolate, jars, ledger, lift, open_page, point_at }
import ./rules/grip { bead_of }
import ./rules/pose { Pose }
import ./rules/space { Vector }

with test_tabs

fn open_phone(width: Int = 390, height: Int = 760) -> BrowserTab {
  tab = open_blank_tab()
  tab.add_touch_screen()
  tab.resize(width, height)
  tab.visit("/")
  tab.set_frame_rate(12)
  wait(300ms)
  tab
}

fn touch(tab: BrowserTab, camera: Camera, point: Vector, finger: Int = 1) {
  pixel = camera.to_screen(point)
  tab.finger_down(jars(), pixel.x, pixel.y, finger: finger)
}

fn slide(tab: BrowserTab, camera: Camera, point: Vector, finger: Int = 1) {
  pixel = camera.to_screen(point)
  tab.finger_move(jars(), pixel.x, pixel.y, finger: finger)
}

test "the page fits a phone either way up, with Pour on the first screen" {
  (width, height) = each((320, 640), (390, 760), (780, 360))
  tab = open_phone(width: width, height: height)
  expect not tab.overflows_horizontally(css("html"))
  button = tab.bounding_box("Pour")
  expect button.y + button.height <= F64(height) and tab.bounding_box(jars()).height >= 300.0
  expect is_chocolate(tab, camera_for(tab), -15.0, 10.0)
}

test "at a feast, a phone shows the guest's wish, the cup, the stage and the buttons together" {
  set_time_limit(120s)
  (width, height) = each((320, 568), (375, 553), (390, 760), (568, 320), (667, 375), (780, 360))
  tab = open_phone(width: width, height: height)
  call = tab.bounding_box("Call the guests")
  expect call.y + call.height <= F64(height)
  tab.tap("Call the guests")
  wait(200ms)

  buttons: List<Text> = ["Fill the cup", "Serve", "Pour", "Height", "Show me", "Start over"]
  words = [css("#wish"), css("#cup"), css("#how-to-choose"), css(".controls [role=status]")]
  for part in buttons + [jars()] + words {
    box = tab.bounding_box(part)
    expect box.x >= 0.0 and box.x + box.width <= F64(width) and box.width >= 40.0
    expect box.y >= 0.0 and box.y + box.height <= F64(height)
  }

  expect tab.bounding_box(jars()).height >= 0.44 * F64(height)
  for part in ["html", "#wish", "#cup"] { expect not tab.overflows_horizontally(css(part)) }
}

test "Start over is on the screen of a small phone that's on its side" {
  button = open_phone(width: 667, height: 375).bounding_box("Start over")
  expect button.x + button.width <= 667.0
}

test "at any size of window, every control keeps its name and fits across it" {
  set_time_limit(120s)
  tab = open_page()

  // These are on both sides of each size at which style.css changes the layout.
  for width in [320, 390, 560, 561, 640, 667, 740, 960, 961] {
    for height in [320, 375, 480, 481, 600, 1000] {
      tab.resize(width, height)
      expect tab.name_of(css("#height")) == "Height"
      for control in [
        "Pour", "Height", "Show me", "Put down", "Start over", "About", "Sound", "Call the guests",
      ] {
        box = tab.bounding_box(control)
        expect box.x >= 0.0 and box.x + box.width <= F64(width) and box.width >= 40.0
      }
    }
  }
}

test "at any size of window, Serve is beside Fill the cup" {
  set_time_limit(120s)

  // A touch screen has larger buttons.
  tab = if each(false, true) { open_phone() } else { open_page() }
  tab.click("Call the guests")
  for width in [320, 360, 480, 560, 561, 600, 700, 850, 900, 960, 961, 1280] {
    for height in [375, 481, 800, 1000] {
      tab.resize(width, height)
      (fill, serve) = (tab.bounding_box("Fill the cup"), tab.bounding_box("Serve"))
      expect serve.y == fill.y and 0.0 < serve.x - (fill.x + fill.width) < 20.0
      expect fill.x >= 0.0 and serve.x + serve.width <= F64(width)
    }
  }
}

// The weaver's wish is the longest, and the cup's line is at its longest past 1,000 units.
fn open_long_order(has_touch: Bool) -> BrowserTab {
  tab = if has_touch { open_phone() } else { open_page() }
  tab.click("Call the guests")
  tab.press("2")
  fill_to(tab, 1000)
  tab.press("f")
  expect tab.texts(css("#wish")) == ["The weaver wants 1,200 units, head 2.0 cm"]
  tab
}

fn shows_whole_bar(tab: BrowserTab, width: Int, height: Int) -> Bool {
  tab.resize(width, height)
  boxes = tab.bounding_boxes(css(".order p, .order p span, .serving button"))
  boxes.all(box => box.x >= 0.0 and box.x + box.width <= F64(width))
    and boxes.all(box => box.y >= 0.0 and box.y + box.height <= F64(height))
    and not tab.overflows_horizontally(css("html, .serving, .order p, .serving button"))
}

test "a small window shows the whole of the guest's wish, the cup's line and both buttons" {
  set_time_limit(120s)
  tab = open_long_order(each(false, true))
  for width in [561, 600, 660] { expect shows_whole_bar(tab, width, 500) }
}

test "at any width from 320 pixels up, the feast's bar is whole and the page doesn't scroll sideways" {
  set_time_limit(300s)
  tab = open_long_order(each(false, true))
  tab.set_frame_rate(1)

  // A line is tightest just past a width at which style.css changes the layout.
  var widths: List<Int> = [561, 609, 705, 961, 1280, 1920], cut_off = List<(Int, Int)>()
  for width in 320..=1000 by 20 { widths.push(width) }
  for width in widths {
    for height in [375, 480, 481, 600, 1000] {
      if not shows_whole_bar(tab, width, height) { cut_off.push((width, height)) }
    }
  }

  expect cut_off == []
}

test "in a small window, the bar keeps its height as the cup fills and when the feast ends" {
  set_time_limit(120s)
  tab = open_phone(width: 561, height: 500)
  tab.click("Call the guests")
  height = tab.bounding_box(css(".serving")).height
  fill_to(tab, 1000)
  for _ in 0..5 {
    tab.press("s")
    wait(1s)
    expect tab.bounding_box(css(".serving")).height == height
  }

  expect tab.has_text(css("#wish"), "0 of 5 pleased") and shows_whole_bar(tab, 561, 500)
}

test "a finger lifts a jar, and tips it by the bead" {
  set_time_limit(120s)
  tab = open_phone()
  mouth = xy(-3.0, 70.0)
  far = camera_for(tab, aloft: mouth)
  touch(tab, camera_for(tab), xy(-15.0, 10.6))
  slide(tab, far, xy(-3.0, 60.0))
  wait(4s)
  tab.finger_up()
  expect tab.is_visible("70 cm")

  touch(tab, far, bead_of(Pose { mouth }))
  slide(tab, far, bead_of(Pose { mouth, tilt: 45.0.to_radians() }))
  wait(5s)

  // At 45 degrees the jar holds 7,040 units, and a little more sloshes out on the way there.
  expect 6700 < ledger(tab).red < 7100 and ledger(tab).blue > 800
}

test "on a phone, the bead of a jar that's tipped at arm's length is still on the screen" {
  set_time_limit(120s)
  tab = open_phone()
  mouth = xy(-44.0, 60.0)
  lift(tab, :red, mouth)
  for _ in 0..42 { tab.press("t") }
  wait(2s)

  // It's a finger's only way to tip the jar back.
  pixel = camera_for(tab, aloft: mouth).to_screen(bead_of(Pose { mouth, tilt: 42.0 * 0.03 }))
  expect pixel.x > 0.0
  jade = tab.color_at(jars(), pixel.x, pixel.y)
  expect jade.a == 255 and jade.g > jade.r + 60
}

test "a second finger doesn't steal the drag, or end it" {
  tab = open_phone()
  near = camera_for(tab)
  touch(tab, near, xy(-15.0, 10.6))
  touch(tab, near, xy(15.0, 10.6), finger: 2)
  slide(tab, near, xy(15.0, 50.0), finger: 2)
  tab.finger_up(finger: 2)

  far = camera_for(tab, aloft: xy(-15.0, 70.0))
  slide(tab, far, xy(-15.0, 60.0))
  wait(4s)
  expect is_chocolate(tab, far, -15.0, 60.0)
}

test "a tap on a picture chooses that guest, unless a jar or its bead is in front of it" {
  set_time_limit(120s)
  tab = open_phone()
  tab.tap("Call the guests")
  wait(200ms)
  near = camera_for(tab)
  touch(tab, near, xy(20.0, 44.0))
  tab.finger_up()
  wait(1s)
  expect tab.has_text(css("#wish"), "The king") and tab.is_disabled("Put down")
  expect is_chocolate(tab, near, -15.0, 4.0)

  // The jar covers the farmer's face, and is then lifted until only its bead does.
  var camera = near, hold = xy(-15.0, 10.6)
  for mouth in [xy(-20.0, 54.0), xy(-20.0, 70.0)] {
    touch(tab, camera, hold)
    (camera, hold) = (camera_for(tab, aloft: mouth), mouth - xy(0.0, 10.0))
    slide(tab, camera, hold)
    wait(4s)
    tab.finger_up()
    expect tab.is_visible("{mouth.y.to_fixed(0)} cm")

    touch(tab, camera, xy(-20.0, 44.0))
    expect tab.count(css("#jars.grabbing")) == 1 and tab.has_text(css("#wish"), "The king")
    tab.finger_up()
  }
}

test "a second finger chooses a guest while the first drags a jar, but not through the jar" {
  set_time_limit(120s)
  tab = open_phone()
  tab.tap("Call the guests")
  wait(200ms)
  far = camera_for(tab, aloft: xy(-20.0, 54.0))
  touch(tab, camera_for(tab), xy(-15.0, 10.6))
  slide(tab, far, xy(-20.0, 44.0))
  wait(4s)
  for x in [10.0, -20.0] {
    touch(tab, far, xy(x, 38.0), finger: 2)
    tab.finger_up(finger: 2)
    expect tab.has_text(css("#wish"), "The priest")
  }

  slide(tab, camera_for(tab, aloft: xy(-20.0, 70.0)), xy(-20.0, 60.0))
  wait(4s)
  expect tab.is_visible("70 cm")
}

test "an interrupted touch leaves the jar where it is, and the next touch works" {
  tab = open_phone()
  far = camera_for(tab, aloft: xy(-15.0, 70.0))
  touch(tab, camera_for(tab), xy(-15.0, 10.6))
  slide(tab, far, xy(-15.0, 60.0))
  wait(4s)
  tab.cancel_touch()
  wait(1s)
  expect is_chocolate(tab, far, -15.0, 60.0)

  touch(tab, far, xy(-15.0, 60.0), finger: 2)
  slide(tab, far, xy(-15.0, 2.0), finger: 2)
  tab.finger_up(finger: 2)
  expect tab.is_disabled("Put down")
}

test "Put down in the middle of a drag ends the drag" {
  tab = open_page()
  point_at(tab, camera_for(tab), xy(-15.0, 10.6))
  tab.pointer_down()
  point_at(tab, camera_for(tab), xy(-15.0, 40.0))
  wait(1s)
  tab.press("escape")
  point_at(tab, camera_for(tab), xy(-20.0, 45.0))
  wait(3s)
  tab.pointer_up()
  expect tab.is_disabled("Put down") and is_chocolate(tab, camera_for(tab), -15.0, 10.0)
}

test "taking a jar from the cook makes it yours" {
  tab = open_page()
  tab.click("Show me")
  lift(tab, :blue, xy(30.0, 50.0))
  expect tab.attribute("Show me", "aria-pressed") == "false"
  expect tab.is_visible("50 cm") and ledger(tab).red == 8000
}

test "a pour waits while the tab is hidden" {
  tab = open_page()
  tab.click("Pour")
  wait(4s)
  before = ledger(tab).red
  tab.hide()
  wait(1m)
  tab.show()
  wait(200ms)
  expect before - 500 < ledger(tab).red < before
}

test "nothing that's done at random breaks the page" {
  set_time_limit(120s)
  tab = open_page()
  tab.run_random_steps(40)
}

// The colors that are painted along a line of the room, at each 40th of its length.
fn colors_along(tab: BrowserTab, camera: Camera, from: Vector, to: Vector) -> List<TestColor> {
  var colors = List<TestColor>()
  for step in 0..=40 {
    pixel = camera.to_screen(from.mix(to, F64(step) / 40.0))
    color = tab.color_at(jars(), pixel.x, pixel.y)
    if color.a > 128 { colors.push(color) }
  }

  colors
}

test "the stream is drawn from the lip down to the jar, and narrows on the way" {
  set_time_limit(120s)
  tab = open_page()
  tab.type("Height", "100")
  tab.click("Pour")
  wait(6s)

  // The lip is at 4.4 cm. The stream leaves at 22 cm/s, and so has gone 4 by 90 and 10 by 35.
  camera = camera_for(tab, aloft: xy(-3.6, 100.0))
  high = colors_along(tab, camera, xy(4.5, 90.0), xy(12.5, 90.0))
  low = colors_along(tab, camera, xy(10.5, 35.0), xy(18.5, 35.0))
  expect high.size > low.size > 0
  expect (high + low).all(color => color.r > color.g > color.b)
}

test "the dotted line is green into the jar and red past it, and the scale marks the height" {
  set_time_limit(120s)
  (x, is_true) = each((-3.0, true), (-30.0, false))
  tab = open_page()
  camera = camera_for(tab, aloft: xy(x, 70.0))
  lift(tab, :red, xy(x, 70.0))

  // The lip is 8 cm out. At 9 cm/s the gentle edge goes 3.2 cm in a fall of 35, and 3.6 in one of
  // 45. The heavy one starts 2 cm higher, and at 34 cm/s goes 12.3 and 13.9.
  for (high, low) in [(11.2, 11.6), (20.3, 21.9)] {
    dots = colors_along(tab, camera, xy(x + high, 35.0), xy(x + low, 25.0))
    expect dots.size > 5 and dots.all(color => (color.g > color.r) == is_true)
  }

  expect colors_along(tab, camera, xy(25.5, 69.7), xy(25.5, 70.3)).size == 41
  expect colors_along(tab, camera, xy(25.5, 72.0), xy(25.5, 90.0)).is_empty()
}
