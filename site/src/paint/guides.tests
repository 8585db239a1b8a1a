import test_tabs { BrowserTab, wait }
import ../helpers { camera_for, colors_along, hint, jars, ledger, lift, open_page, press_often }

with test_tabs

const aim_hint = "Move the jar until the dotted line falls into the other one."
const tip_hint = "Now pull the jade bead sideways and up to tip the jar."
const missing_hint = "The stream is missing the jar. Tip back, or aim again."

test "the dotted line is green into the jar and red past it, and the scale marks the height" {
  set_time_limit(120s)
  (x, is_true) = each((-3.0, true), (-30.0, false))
  tab = open_page()
  camera = camera_for(tab, aloft: xy(x, 70.0))
  lift(tab, :red, xy(x, 70.0))

  // The lip is 8 cm out. At 9 cm/s the gentle edge goes 3.2 cm in a fall of 35, and 3.6 in one of
  // 45. The heavy one starts 2 cm higher, and at 34 cm/s goes 12.3 and 13.9.
  for (high, low) in [(11.2, 11.6), (20.3, 21.9)] {
    dots = colors_along(tab, camera, xy(x + high, 35.0), xy(x + low, 25.0))
    expect dots.size > 5 and dots.all(color => (color.g > color.r) == is_true)
  }

  expect colors_along(tab, camera, xy(25.5, 69.7), xy(25.5, 70.3)).size == 41
  expect colors_along(tab, camera, xy(25.5, 72.0), xy(25.5, 90.0)).is_empty()
}

// Takes the red jar from its place, which is 20.6 cm up and 15 left, and lets it come to rest.
fn carried(ups: Int, rights: Int) -> BrowserTab {
  tab = open_page()
  press_often(tab, "up", ups)
  press_often(tab, "right", rights)
  wait(3s)
  tab
}

type Dot = green | red

// The colors of the guide's dots, in a strip of the room that's 3 cm high and runs right of `from`.
// A red one may be mixed with the stream under it.
fn dots_seen(tab: BrowserTab, mouth: Vector, from: Vector, width: Int) -> List<Dot> {
  camera = camera_for(tab, aloft: mouth)
  var seen = List<Dot>()
  for across in 0..3 * width {
    for up in 0..9 {
      pixel = camera.to_screen(from + xy(F64(across), F64(up)) / 3.0)
      color = tab.color_at(jars(), pixel.x, pixel.y)
      dot: Dot = match (color.r, color.g, color.b, color.a) {
        (32..=38, 133..=139, 87..=93, 200..=255) => :green
        (135..=167, 54..=67, 25..=34, 200..=255) => :red
        else => continue
      }

      if not seen.has(dot) { seen.push(dot) }
    }
  }

  seen
}

fn guide_over_blue_jar(tab: BrowserTab, mouth: Vector) -> List<Dot> {
  dots_seen(tab, mouth, xy(6.0, 23.0), 18)
}

// A held key repeats 30 times a second. This holds T for a tenth of one.
fn hold_t(tab: BrowserTab) {
  tab.set_frame_rate(30)
  for pause in [33ms, 33ms, 34ms] {
    tab.press("t")
    wait(pause)
  }
}

test "where a held T would overshoot, the guide is red and the hint doesn't say to tip" {
  set_time_limit(120s)
  tab = carried(8, 10)
  expect hint(tab) == aim_hint
  expect guide_over_blue_jar(tab, xy(5.0, 60.6)) == [:red]
}

test "while a heavy stream goes over the far rim, the guide ends beyond it and the hint says so" {
  set_time_limit(120s)
  tab = carried(8, 10)
  var warnings = 0
  for _ in 0..25 {
    before = ledger(tab).spilled
    hold_t(tab)
    if ledger(tab).spilled - before < 100 { continue }
    expect hint(tab) == missing_hint
    if warnings == 0 {
      expect dots_seen(tab, xy(5.0, 60.6), xy(24.5, 4.0), 8) == [:red]
    }

    warnings += 1
  }

  expect warnings >= 3
}

test "where the guide is green, a held T empties the jar into the other with no warning" {
  set_time_limit(120s)
  tab = carried(8, 6)
  expect hint(tab) == tip_hint and guide_over_blue_jar(tab, xy(-3.0, 60.6)) == [:green]
  for _ in 0..35 {
    hold_t(tab)
    expect hint(tab) != missing_hint
  }

  expect ledger(tab).red == 0 and ledger(tab).falling == 0 and ledger(tab).spilled < 30
}

test "from 120 cm the guide turns green further back, and T lands the pour at either pace" {
  set_time_limit(300s)
  tab = carried(20, 7)
  expect guide_over_blue_jar(tab, xy(-1.0, 120.0)) == [:red]
  press_often(tab, "left", 3)
  wait(3s)
  expect guide_over_blue_jar(tab, xy(-7.0, 120.0)) == [:green]

  if each(true, false) {
    for _ in 0..22 { hold_t(tab) }
  } else {
    for _ in 0..65 {
      tab.press("t")
      wait(333ms)
    }
  }

  wait(3s)
  expect ledger(tab).red == 0 and ledger(tab).spilled < 200
}

test "two steps up, the guide is green and ends in the cup, and T fills it with no warning" {
  set_time_limit(120s)
  tab = carried(2, 0)
  mouth = xy(-15.0, 30.6)
  expect dots_seen(tab, mouth, xy(-5.0, 8.5), 10) == [:red]
  tab.click("Call the guests")
  wait(200ms)
  expect hint(tab) == tip_hint and dots_seen(tab, mouth, xy(-5.0, 8.5), 10) == [:green]
  expect dots_seen(tab, mouth, xy(-5.0, 2.0), 10).is_empty()

  while ledger(tab).cup < 600 {
    tab.press("t")
    wait(333ms)
    expect hint(tab) != missing_hint
  }

  for _ in 0..45 {
    tab.press("r")
    wait(33ms)
    expect hint(tab) != missing_hint
  }

  expect ledger(tab).falling == 0 and ledger(tab).spilled < 30
}
