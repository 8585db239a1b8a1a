// What the page tests share: a way to look at the room, in its own centimeters.
import test_tabs { BrowserTab, css, open_tab, wait }
import ./camera { Camera }
import ./rules/glaze { Glaze }
import ./rules/space { Vector, xy }

pub fn jars() -> Text { css("#jars") }

pub fn open_page() -> BrowserTab {
  tab = open_tab("/")
  tab.set_frame_rate(12)
  wait(300ms)
  tab
}

// The camera once it has settled, with a jar's mouth at `aloft` if one is lifted.
pub fn camera_for(tab: BrowserTab, aloft: Vector? = none) -> Camera {
  box = tab.bounding_box(jars())
  home = Glaze.red.home().mouth
  Camera.framing(box.width.round(), box.height.round(), [home, aloft else home])
}

pub fn is_chocolate(tab: BrowserTab, camera: Camera, x: F64, y: F64) -> Bool {
  pixel = camera.to_screen(xy(x, y))
  color = tab.color_at(jars(), pixel.x, pixel.y)
  color.a > 200 and 35 < color.r < 125 and color.b < color.g < color.r * 6 / 10 and color.b < 40
}
