import test_tabs { BrowserTab, TestColor, css, wait }
import ../helpers { camera_for, fill_to, open_feast }

with test_tabs

// The colors of the wall at these points of a guest's panel, while both jars are at home.
fn colors_at(tab: BrowserTab, guest: Guest, points: [Vector]) -> List<TestColor> {
  camera = camera_for(tab)
  points.map(point => {
    pixel = camera.to_screen(place_of(guest) + point)
    tab.color_at(css(".stage canvas:first-child"), pixel.x, pixel.y)
  })
}

fn lit_guests(tab: BrowserTab) -> List<Guest> {
  Guest.all.filter(guest => {
    color = colors_at(tab, guest, [xy(-4.0, -11.4)])[0]
    color.r > 230 and color.b < 90
  })
}

// Which points of the right half of a face are inked.
fn face_of(tab: BrowserTab, guest: Guest) -> List<Bool> {
  points = List.filled_by(100, i => xy(0.5 * F64(i % 5), -3.0 + 0.26 * F64(i / 5)))
  colors_at(tab, guest, points).map(color => color.g < 90)
}

fn are_unlike(a: [Bool], b: [Bool]) -> Bool {
  List.filled_by(a.size, i => a[i] != b[i]).count(differs => differs) > 8
}

test "whoever is waiting is lit, and each remark has a face of its own" {
  set_time_limit(120s)
  tab = open_feast()
  wait(1s)
  expect lit_guests(tab) == [:farmer]
  var faces = List.filled(1, face_of(tab, :farmer))

  tab.type("Height", "120")
  tab.click("Pour")
  wait(11s)
  for units in [1200, 100, 1200] {
    fill_to(tab, units)
    for key in ["f", "s"] { tab.press(key) }
  }

  wait(3s)
  expect lit_guests(tab) == [:priest]

  // The rest goes on the floor.
  for (key, times) in [("up", 4), ("right", 14), ("t", 65)] {
    for _ in 0..times { tab.press(key) }
    wait(2s)
  }

  tab.press("escape")
  wait(3s)
  expect tab.texts(css(".guests b"))[..4] == ["Pleased", "Too little", "Too flat", "Went without"]
  expect lit_guests(tab).is_empty()
  for guest in Guest.all[..4] {
    face = face_of(tab, guest)
    expect faces.all(other => are_unlike(face, other))
    faces.push(face)
  }
}
