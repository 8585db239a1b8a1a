import test_tabs { BrowserTab, TestColor, css, wait }
import ../feast_helpers { fill_a_cup, open_feast }
import ../helpers { camera_for, ledger, open_page, point_at }

with test_tabs

// The colors of the wall at these points of a guest's panel, while both jars are at home.
fn colors_at(tab: BrowserTab, guest: Guest, points: [Vector]) -> List<TestColor> {
  camera = camera_for(tab)
  points.map(point => {
    pixel = camera.to_screen(place_of(guest) + point)
    tab.color_at(css(".stage canvas:first-child"), pixel.x, pixel.y)
  })
}

fn lit_guests(tab: BrowserTab) -> List<Guest> {
  Guest.all.filter(guest => {
    color = colors_at(tab, guest, [xy(-4.0, -11.4)])[0]
    color.r > 230 and color.b < 90
  })
}

// Which points of the right half of a face are inked.
fn face_of(tab: BrowserTab, guest: Guest) -> List<Bool> {
  points = List.filled_by(100, i => xy(0.5 * F64(i % 5), -3.0 + 0.26 * F64(i / 5)))
  colors_at(tab, guest, points).map(color => color.g < 90)
}

fn are_unlike(a: [Bool], b: [Bool]) -> Bool {
  List.filled_by(a.size, i => a[i] != b[i]).count(differs => differs) > 8
}

test "whoever is waiting is lit, and each remark has a face of its own" {
  set_time_limit(120s)
  tab = open_feast()
  wait(1s)
  expect lit_guests(tab) == [:farmer]
  var faces = List.filled(1, face_of(tab, :farmer))

  tab.type("Height", "120")
  tab.click("Pour")
  wait(11s)
  for units in [1200, 100, 1200] {
    fill_a_cup(tab, units: units)
    tab.press("s")
  }

  wait(3s)
  expect lit_guests(tab) == [:priest]

  // The rest goes on the floor.
  for (key, times) in [("up", 4), ("right", 14), ("t", 65)] {
    for _ in 0..times { tab.press(key) }
    wait(2s)
  }

  tab.press("escape")
  wait(3s)
  expect tab.texts(css(".guests b"))[..4] == ["Pleased", "Too little", "Too flat", "Went without"]
  expect lit_guests(tab).is_empty()
  for guest in Guest.all[..4] {
    face = face_of(tab, guest)
    expect faces.all(other => are_unlike(face, other))
    faces.push(face)
  }
}

fn click_wall(tab: BrowserTab, x: F64, y: F64) {
  point_at(tab, camera_for(tab), xy(x, y))
  tab.pointer_down()
  tab.pointer_up()
  wait(200ms)
}

test "only the chosen guest is lit, whether by a key, a name or a picture" {
  set_time_limit(120s)
  tab = open_page()
  click_wall(tab, 20.0, 44.0)
  tab.click("Call the guests")
  wait(1s)
  expect lit_guests(tab) == [:farmer]
  before = ledger(tab)

  tab.press("5")
  wait(200ms)
  expect lit_guests(tab) == [:king]
  tab.click("Scribe")
  wait(200ms)
  expect lit_guests(tab) == [:scribe]
  click_wall(tab, -10.0, 44.0)
  expect lit_guests(tab) == [:weaver] and ledger(tab) == before
  expect tab.texts(css("#wish")) == ["The weaver wants 1,200 units, head 2.0 cm"]
}

test "a picture takes a click right to its corners, and the wall around them takes none" {
  set_time_limit(120s)
  tab = open_feast()
  wait(1s)
  for (x, y, guest) in [
    (24.5, 55.0, Guest.king), (14.5, 32.5, :priest), (-24.5, 32.5, :farmer), (-4.5, 55.0, :scribe),
    (25.5, 44.0, :scribe), (-25.5, 44.0, :scribe), (10.0, 56.0, :scribe), (10.0, 31.5, :scribe),
  ] {
    click_wall(tab, x, y)
    expect lit_guests(tab) == [guest]
  }
}

test "clicking a picture leaves the cook, Pour and Fill the cup at their work" {
  set_time_limit(120s)
  button = each("Show me", "Pour", "Fill the cup")
  tab = open_feast()
  tab.click(button)
  click_wall(tab, 20.0, 44.0)
  expect tab.has_text(css("#wish"), "The king")
  expect if button == "Pour" {
    tab.is_visible("Stop")
  } else {
    tab.attribute(button, "aria-pressed") == "true"
  }
}
