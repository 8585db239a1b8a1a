// What the page tests share: ways to open the page, to read it, and to look at the room in its own
// centimeters. feast_helpers.tests has those for a feast.
import test_tabs { BrowserTab, TestColor, css, open_blank_tab, open_tab, wait }
import ./camera { Camera }
import ./rules/glaze { Glaze }
import ./rules/grip { bead_of }
import ./rules/kitchen { Tally }
import ./rules/pose { Pose }
import ./rules/space { Vector, xy }

pub fn jars() -> Text { css("#jars") }

pub fn open_page() -> BrowserTab {
  tab = open_tab("/")
  tab.set_frame_rate(12)
  wait(300ms)
  tab
}

pub fn open_phone(width: Int = 390, height: Int = 760) -> BrowserTab {
  tab = open_blank_tab()
  tab.add_touch_screen()
  tab.resize(width, height)
  tab.visit("/")
  tab.set_frame_rate(12)
  wait(300ms)
  tab
}

// The camera once it has settled, with a jar's mouth at `aloft` if one is lifted.
pub fn camera_for(tab: BrowserTab, aloft: Vector? = none) -> Camera {
  box = tab.bounding_box(jars())
  home = Glaze.red.home().mouth
  Camera.framing(box.width.round(), box.height.round(), [home, aloft else home])
}

pub fn is_chocolate(tab: BrowserTab, camera: Camera, x: F64, y: F64) -> Bool {
  pixel = camera.to_screen(xy(x, y))
  color = tab.color_at(jars(), pixel.x, pixel.y)
  color.a > 200 and 35 < color.r < 125 and color.b < color.g < color.r * 6 / 10 and color.b < 40
}

// The colors that are painted along a line of the room, at each 40th of its length.
pub fn colors_along(tab: BrowserTab, camera: Camera, from: Vector, to: Vector) -> List<TestColor> {
  var colors = List<TestColor>()
  for step in 0..=40 {
    pixel = camera.to_screen(from.mix(to, F64(step) / 40.0))
    color = tab.color_at(jars(), pixel.x, pixel.y)
    if color.a > 128 { colors.push(color) }
  }

  colors
}

pub fn shown_lens() -> Text { css("#lens.shown") }

// `point` is measured from the floor under the middle of the jar that the close-up shows. The lens
// is 33 cm across, and its middle is 13.5 above that.
pub fn color_in_lens(tab: BrowserTab, point: Vector) -> TestColor {
  share = xy(point.x, 13.5 - point.y) / 33.0 + xy(0.5, 0.5)
  pixel = share * tab.bounding_box(shown_lens()).width
  tab.color_at(shown_lens(), pixel.x, pixel.y)
}

pub fn point_at(tab: BrowserTab, camera: Camera, point: Vector) {
  pixel = camera.to_screen(point)
  tab.point_at(jars(), pixel.x, pixel.y)
}

// Drags a standing jar by its middle until its mouth is at `mouth`, and lets go.
pub fn lift(tab: BrowserTab, glaze: Glaze, mouth: Vector) {
  middle = xy(0.0, -10.0)
  point_at(tab, camera_for(tab), glaze.home().mouth + middle)
  tab.pointer_down()
  point_at(tab, camera_for(tab, aloft: mouth), mouth + middle)
  wait(4s)
  tab.pointer_up()
}

// Pulls the bead of an upright jar round to `tilt`, a little at a time.
pub fn tip(tab: BrowserTab, mouth: Vector, tilt: F64) {
  camera = camera_for(tab, aloft: mouth)
  point_at(tab, camera, bead_of(Pose { mouth }))
  tab.pointer_down()
  for step in 1..=20 {
    point_at(tab, camera, bead_of(Pose { mouth, tilt: tilt * F64(step) / 20.0 }))
    wait(250ms)
  }

  tab.pointer_up()
}

// Whether a point is the tan of froth.
pub fn is_froth(tab: BrowserTab, camera: Camera, x: F64, y: F64) -> Bool {
  pixel = camera.to_screen(xy(x, y))
  color = tab.color_at(jars(), pixel.x, pixel.y)
  color.a > 200 and color.r > 140 and color.r * 55 / 100 < color.g < color.r * 90 / 100
}

pub fn number_in(text: Str) -> Int {
  text.replace(",", "").to_int() else panic("it isn't a number")
}

// The figures of the ledger, as the page shows them.
pub fn ledger(tab: BrowserTab) -> Tally {
  match tab.texts(css(".ledger dd")).map(number_in) {
    [red, blue, froth, falling, spilled] => Tally { red, blue, froth, falling, spilled }
    [red, blue, froth, falling, spilled, cup, served] => Tally {
      red,
      blue,
      froth,
      falling,
      spilled,
      cup,
      served,
    }
    else => panic("the ledger should have five figures, or seven at a feast")
  }
}

pub fn hint(tab: BrowserTab) -> Text { tab.texts(css(".controls [role=status]")).join("") }

pub fn is_cook_at_work(tab: BrowserTab) -> Bool {
  pressed = tab.attribute("Show me", "aria-pressed")
  expect pressed == "true" or pressed == "false"
  pressed == "true"
}

pub fn press_often(tab: BrowserTab, key: Str, times: Int) {
  for _ in 0..times {
    tab.press(key)
    wait(100ms)
  }
}
