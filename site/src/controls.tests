import test_tabs { BrowserTab, css, open_tab, wait }
import ./helpers { hint, is_cook_at_work, jars, ledger, open_page }

with test_tabs

test "Show me pours there and back, higher the second time" {
  set_time_limit(120s)
  tab = open_page()
  tab.click("Show me")
  expect hint(tab) == "The cook pours back and forth, ever higher. Take a jar when you like."
  wait(22s)
  expect tab.texts(css(".pours li span")) == ["2", "from 90 cm", "1", "from 60 cm"]
  expect is_cook_at_work(tab)
}

test "the cook steps aside for any control, and doesn't begin another pour" {
  tab = open_page()
  tab.click("Show me")
  wait(1s)
  expect is_cook_at_work(tab)
  tab.click(each("Show me", "Stop", "Put down", "Start over"))
  wait(4s)
  expect not is_cook_at_work(tab) and tab.is_visible("Pour") and ledger(tab).red == 8000
}

test "Start over in the middle of a pour leaves nothing in the air" {
  tab = open_page()
  tab.click("Pour")
  wait(4s)
  expect ledger(tab).falling > 0
  tab.click("Start over")
  wait(1s)
  expect ledger(tab).red == 8000 and tab.is_visible("Pour")
}

test "Start over puts Height back to 60 cm" {
  set_time_limit(120s)
  tab = open_page()
  tab.type("Height", "120")
  wait(2s)
  tab.click("Start over")
  expect tab.is_visible("60 cm") and tab.value("Height") == "60"
  tab.click("Pour")
  wait(13s)
  expect tab.texts(css(".pours li span")) == ["1", "from 60 cm"]
}

test "sound is off until it's asked for, and a pour goes on with it" {
  tab = open_page()
  expect tab.attribute("Sound", "aria-pressed") == "false"
  tab.click("Sound")
  expect tab.attribute("Sound", "aria-pressed") == "true"
  tab.click("Pour")
  wait(5s)
  expect ledger(tab).blue > 1000
  tab.click("Sound")
  expect tab.attribute("Sound", "aria-pressed") == "false"
}

test "Pour runs to its end after a sideways scroll, and is listed as if there had been none" {
  set_time_limit(120s)
  listings = [0.0, 20.0].map(sideways => {
    // The figures go by the draft, and so by how soon Pour is pressed.
    tab = open_tab("/")
    tab.set_frame_rate(12)
    tab.type("Height", "90")
    tab.click("Pour")
    wait(5s)
    if sideways > 0.0 { tab.scroll_by(jars(), sideways, 0.0) }
    wait(8s)
    expect ledger(tab).red == 0 and tab.is_disabled("Put down")
    listing = tab.texts(css(".pours li > *"))
    tab.close()
    listing
  })

  expect listings[0] == ["1", "from 90 cm", "+651 froth", "3 spilled"] == listings[1]
}

// A trackpad also sends a scroll of nothing, as the fingers land or lift.
const stray_scrolls = [
  (20.0, 0.0), (-20.0, 0.0), (120.0, 119.0), (-120.0, 119.0), (3.0, -2.0), (0.0, 0.0),
]

test "only a scroll that's at least as much up or down as sideways takes over from a pour" {
  set_time_limit(120s)
  tab = open_page()
  for button in ["Pour", "Show me"] {
    for (x, y) in [(0.0, 20.0), (0.0, -20.0), (-20.0, 20.0), (19.0, -20.0)] {
      tab.click("Start over")
      tab.click(button)
      wait(200ms)
      for (stray_x, stray_y) in stray_scrolls { tab.scroll_by(jars(), stray_x, stray_y) }
      expect tab.is_visible("Stop") and is_cook_at_work(tab) == (button == "Show me")
      tab.scroll_by(jars(), x, y)
      expect tab.is_visible("Pour") and not is_cook_at_work(tab)
    }
  }
}

test "no amount of sideways scrolling tips a jar that's held" {
  set_time_limit(120s)
  tab = open_page()
  tab.type("Height", "70")
  for _ in 0..10 {
    for (x, y) in stray_scrolls { tab.scroll_by(jars(), x, y) }
  }

  wait(3s)
  expect ledger(tab).red == 8000
}
