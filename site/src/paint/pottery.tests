import test_tabs { TestColor }
import ../twin { Twin }

with test_tabs

fn difference(a: TestColor, b: TestColor) -> Int {
  max((Int(a.r) - b.r).abs(), max((Int(a.g) - b.g).abs(), (Int(a.b) - b.b).abs()))
}

// The sharpest change of color down a line of a jar's inside, from under its rim to near its foot.
fn sharpest_edge(twin: Twin, glaze: Glaze, x: F64) -> Int {
  place = twin.kitchen.jar(glaze).pose()
  colors = List.filled_by(45, step => twin.color_at(place.to_room(xy(x, -3.0 - 0.3 * F64(step)))))
  expect colors.all(color => color.a == 255)
  var sharpest = 0
  for i in 1..colors.size {
    sharpest = max(sharpest, difference(colors[i - 1], colors[i]))
  }

  sharpest
}

test "the empty blue jar has no pattern inside it" { expect sharpest_edge(Twin(), :blue, 0.0) < 30 }
