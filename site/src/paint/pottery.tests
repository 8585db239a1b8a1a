import test_tabs { TestColor }
import ../twin { Twin }

with test_tabs

fn difference(a: TestColor, b: TestColor) -> Int {
  max((Int(a.r) - b.r).abs(), max((Int(a.g) - b.g).abs(), (Int(a.b) - b.b).abs()))
}

// The sharpest change of color down a line of a jar's inside, from under its rim to near its foot.
fn sharpest_edge(twin: Twin, glaze: Glaze, x: F64) -> Int {
  place = twin.kitchen.jar(glaze).pose()
  colors = List.filled_by(45, step => twin.color_at(place.to_room(xy(x, -3.0 - 0.3 * F64(step)))))
  expect colors.all(color => color.a == 255)
  var sharpest = 0
  for i in 1..colors.size {
    sharpest = max(sharpest, difference(colors[i - 1], colors[i]))
  }

  sharpest
}

test "the empty blue jar has no pattern inside it" { expect sharpest_edge(Twin(), :blue, 0.0) < 30 }

test "each jar is plain inside and of its own color, and a stream goes in behind its near rim" {
  set_time_limit(120s)
  var twin = Twin()
  twin.pour_from(40)
  for glaze in [Glaze.blue, :red] {
    place = glaze.home()
    for x in [-6.0, -3.0, 0.0, 3.0, 6.0] {
      expect sharpest_edge(twin, glaze, x) < 30
      color = twin.color_at(place.to_room(xy(x, -10.0)))
      expect if glaze == :red { color.r > color.b + 40 } else { color.b > color.r + 40 }
    }

    twin.run(5s)
    stream = twin.kitchen.drops.min_by(drop => (drop.position.y - height).abs()) else panic("none")
    seen = List.filled_by(17, step => {
      fall = stream.position.y - (height + 0.5 - 0.25 * F64(step))
      twin.is_chocolate(
        stream.position + stream.velocity * (fall / -stream.velocity.y) + xy(0.2, 0.0)
      )
    })

    expect seen[0] and seen[16] and seen.count(is_seen => not is_seen) >= 3
    twin.run(7s)
    twin.pour_from(40)
  }
}
