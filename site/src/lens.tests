import test_tabs { BrowserTab, css, wait }
import ./helpers { camera_for, lift, open_page, point_at }
import ./rules/glaze { Glaze }
import ./rules/space { xy }

with test_tabs

fn shown_lens() -> Text { css("#lens.shown") }

// The lens is 33 cm across, and a jar's wall is 8.5 left of its middle. The room's is pale plaster.
fn has_jar_in_lens(tab: BrowserTab) -> Bool {
  size = tab.bounding_box(shown_lens()).width
  tab.color_at(shown_lens(), size * (0.5 - 8.4 / 33.0), size / 2.0).g < 190
}

test "the close-up stays on the blue jar when the red one is put down early in a pour" {
  set_time_limit(120s)
  tab = open_page()
  tab.type("Height", "120")
  tab.click("Pour")
  wait(4s)
  expect has_jar_in_lens(tab)
  tab.click("Put down")
  wait(100ms)
  expect has_jar_in_lens(tab)
}

type Change = put_down | take_other | show_me | start_over

test "whatever becomes of a lifted jar, the close-up has a jar in it for as long as it shows" {
  set_time_limit(120s)
  (glaze, change) = (each(Glaze.all), each(Change.all))
  tab = open_page()
  mouth = xy(glaze.home_x, 120.0)
  lift(tab, glaze, mouth)
  expect has_jar_in_lens(tab)

  match change {
    :put_down => tab.click("Put down")
    :show_me => tab.click("Show me")
    :start_over => tab.click("Start over")
    :take_other => {
      camera = camera_for(tab, aloft: mouth)
      point_at(tab, camera, xy(glaze.other().home_x, 10.0))
      tab.pointer_down()
      point_at(tab, camera, xy(glaze.other().home_x, 110.0))
    }
  }

  for _ in 0..10 {
    wait(200ms)
    expect tab.count(shown_lens()) == 0 or has_jar_in_lens(tab)
  }
}
