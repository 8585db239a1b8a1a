import test_tabs { BrowserTab, becomes_true, css, wait }
import ./helpers { camera_for, ledger, number_in, open_page, point_at, press_often }
import ./rules/bench { Bench }
import ./rules/space { xy }

with test_tabs

const opening_ledger: List<Text> = [
  "Liquid in the red jar 8,000",
  "Liquid in the blue jar 0",
  "Froth on top 0",
  "In the air 0",
  "Spilled 0",
]

// How much of a bar's width one of its parts takes.
fn share_of(tab: BrowserTab, bar: Str, part: Str) -> F64 {
  tab.bounding_box(css("{bar} {part}")).width / tab.bounding_box(css(bar)).width
}

test "the figures start with everything in the red jar" {
  tab = open_page()
  expect tab.texts(css(".ledger dl div")) == opening_ledger
  expect tab.texts(css(".head p > *")) == ["0.0 cm", "Quite flat"]
  expect tab.has_text(css(".pours"), "None yet.")
}

test "the ledger adds up to 8,000 all through a pour" {
  set_time_limit(120s)
  tab = open_page()
  tab.type("Height", "120")
  tab.click("Pour")
  var most_falling = 0
  for _ in 0..26 {
    wait(500ms)
    now = ledger(tab)
    expect now.red + now.blue + now.froth + now.falling + now.spilled == 8000
    most_falling = max(most_falling, now.falling)
  }

  // The full flow is about 1,300 units a second, and is in the air for 0.65 of one.
  expect 700 < most_falling < 1000
  expect ledger(tab).red == 0 and ledger(tab).blue > 7000
}

test "a pour's figures agree with the physics, and Start over clears them" {
  set_time_limit(120s)
  tab = open_page()
  tab.type("Height", "120")
  tab.click("Pour")
  wait(12s)

  // A centimeter of head is 160 units.
  now = ledger(tab)
  expect 740 < now.froth < 810 and now.spilled > 0
  thickness = (F64(now.froth) / 16.0).round() / 10.0
  expect tab.texts(css(".head p > *")) == ["{thickness.to_fixed(1)} cm", "A proper head"]
  expect share_of(tab, ".meter", ".froth").is_near(thickness / 18.0, 0.01)
  expect share_of(tab, ".shares", ".in-blue").is_near(F64(now.blue) / 8000.0, 0.01)
  expect tab.texts(css(".pours li span")) == ["1", "from 120 cm"]
  expect tab.texts(css(".pours li small")) == ["{now.spilled} spilled"]

  // 7,600 units plunge, and 7,600 × (342 - 140) / 1,800 is 853. Some 6% drains during the pour.
  expect any units in 840..870 { tab.texts(css(".pours li b")) == ["+{units} froth"] }
  wait(10s)
  expect tab.texts(css("#best")) == ["Best 5.0 cm"]

  tab.click("Start over")
  expect tab.texts(css(".ledger dl div")) == opening_ledger
  expect tab.texts(css("#best")) == ["Best 0.0 cm"] and tab.count(css(".pours li")) == 0
}

test "a slop isn't blamed for the stream that was falling when its jar was snatched away" {
  set_time_limit(120s)
  tab = open_page()
  tab.type("Height", "120")
  tab.click("Pour")
  wait(8s)

  camera = camera_for(tab, aloft: xy(-4.0, 120.0))
  point_at(tab, camera, xy(15.0, 10.0))
  tab.pointer_down()
  point_at(tab, camera, xy(60.0, 10.0))
  wait(250ms)
  point_at(tab, camera, xy(-60.0, 10.0))
  wait(4s)

  expect tab.texts(css(".pours .count")) == ["2", "1"]
  [slop, stream] = tab.texts(css(".pours small")).map(text => number_in(text.cut(' ').0))
    else panic("there should be two pours")

  // The size of the slop turns on a tick or two of timing. journal.tests has it exactly.
  expect 0 < slop < 30 and stream > 500 and slop + stream == ledger(tab).spilled
}

test "a jar that's left tipped is listed once, and again when it's tipped anew" {
  set_time_limit(300s)
  tab = open_page()
  for (key, times) in [("left", 1), ("up", 6), ("right", 7)] { press_often(tab, key, times) }
  wait(3s)
  press_often(tab, "t", 26)
  wait(65s)
  expect tab.texts(css(".pours li span")) == ["1", "from 60 cm"]

  press_often(tab, "r", 26)
  wait(5s)
  press_often(tab, "t", 30)
  wait(1s)
  expect tab.texts(css(".pours li span")) == ["2", "from 60 cm", "1", "from 60 cm"]
}

test "a tipped jar that's held under a still pointer stays on its pour too" {
  set_time_limit(300s)
  tab = open_page()
  point_at(tab, camera_for(tab), xy(-15.0, 10.6))
  tab.pointer_down()
  point_at(tab, camera_for(tab, aloft: xy(-3.0, 60.0)), xy(-3.0, 50.0))
  wait(1s)
  press_often(tab, "t", 26)
  wait(25s)
  before = ledger(tab).red
  wait(25s)
  expect ledger(tab).red < before and tab.texts(css(".pours .count")) == ["1"]
}

test "a head of 9 cm fills half of the meter, and the king's mark is two thirds along" {
  set_time_limit(120s)
  tab = open_page()
  (meter, mark) = (tab.bounding_box(css(".meter")), tab.bounding_box(css(".meter span:last-child")))
  expect ((mark.x - meter.x) / meter.width).is_near(2.0 / 3.0, 0.003)

  tab.type("Height", "120")
  for _ in 0..3 {
    tab.click("Pour")
    wait(12s)
  }

  expect becomes_true(20s, () => tab.texts(css(".head strong")) == ["9.0 cm"])
  expect share_of(tab, ".meter", ".froth").is_near(0.5, 0.003)
}

test "however long Pour goes on from the top, the head doesn't fill the meter" {
  set_time_limit(120s)
  var bench = Bench()
  bench.lift_to(120.0)
  while bench.kitchen.seconds() < 150.0 {
    if not bench.hand.is_pouring() { bench.start_pouring() }
    _ = bench.step()
    expect head_millimeters(bench.kitchen.head_units()) < meter_size
  }
}
