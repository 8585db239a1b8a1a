import test_tabs { BrowserTab, css, wait }
import ./helpers { open_page }

with test_tabs

fn shown_lens() -> Text { css("#lens.shown") }

// The lens is 33 cm across, and a jar's wall is 8.5 left of its middle. The room's is pale plaster.
fn has_jar_in_lens(tab: BrowserTab) -> Bool {
  size = tab.bounding_box(shown_lens()).width
  tab.color_at(shown_lens(), size * (0.5 - 8.4 / 33.0), size / 2.0).g < 190
}

test "the close-up stays on the blue jar when the red one is put down early in a pour" {
  set_time_limit(120s)
  tab = open_page()
  tab.type("Height", "120")
  tab.click("Pour")
  wait(4s)
  expect has_jar_in_lens(tab)
  tab.click("Put down")
  wait(100ms)
  expect has_jar_in_lens(tab)
}
