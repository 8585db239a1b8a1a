import test_tabs { BrowserTab, wait }
import ./helpers { camera_for, color_in_lens, lift, open_page, point_at, shown_lens }
import ./rules/glaze { Glaze }
import ./rules/space { xy }

with test_tabs

const jar_wall = xy(-8.4, 13.5)

// Where there's no jar, the room's wall is pale plaster.
fn has_jar_in_lens(tab: BrowserTab) -> Bool { color_in_lens(tab, jar_wall).g < 190 }

test "a high pour brings up a close-up of the jar that it's falling into" {
  set_time_limit(120s)
  tab = open_page()
  expect tab.count(shown_lens()) == 0
  tab.type("Height", "120")
  tab.click("Pour")
  wait(7s)
  expect tab.count(shown_lens()) == 1

  (wall, pool) = (color_in_lens(tab, jar_wall), color_in_lens(tab, xy(-3.3, 2.5)))
  expect wall.b > wall.r + 30 and pool.r > pool.b + 30 and pool.g < 110

  wait(7s)
  expect tab.count(shown_lens()) == 0
}

test "the close-up stays on the blue jar when the red one is put down early in a pour" {
  set_time_limit(120s)
  tab = open_page()
  tab.type("Height", "120")
  tab.click("Pour")
  wait(4s)
  expect has_jar_in_lens(tab)
  tab.click("Put down")
  wait(100ms)
  expect has_jar_in_lens(tab)
}

type Change = put_down | take_other | show_me | start_over

test "whatever becomes of a lifted jar, the close-up has a jar in it for as long as it shows" {
  set_time_limit(120s)
  (glaze, change) = (each(Glaze.all), each(Change.all))
  tab = open_page()
  mouth = xy(glaze.home_x, 120.0)
  lift(tab, glaze, mouth)
  expect has_jar_in_lens(tab)

  match change {
    :put_down => tab.click("Put down")
    :show_me => tab.click("Show me")
    :start_over => tab.click("Start over")
    :take_other => {
      camera = camera_for(tab, aloft: mouth)
      point_at(tab, camera, xy(glaze.other().home_x, 10.0))
      tab.pointer_down()
      point_at(tab, camera, xy(glaze.other().home_x, 110.0))
    }
  }

  for _ in 0..10 {
    wait(200ms)
    expect tab.count(shown_lens()) == 0 or has_jar_in_lens(tab)
  }
}
