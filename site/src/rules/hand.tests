import ./space { xy }

fn lifted(edit kitchen: Kitchen, to: Vector) -> Hand {
  var hand = Hand()
  expect hand.press(kitchen, xy(-15.0, 10.0), 3.0)
  hand.drag_to(to)
  hand.release()
  for _ in 0..240 { _ = kitchen.step(hand.grip) }
  hand
}

test "a press on the wall takes hold of nothing" {
  var hand = Hand()
  expect not hand.press(Kitchen(), xy(0.0, 10.0), 3.0)
  hand.drag_to(xy(0.0, 60.0))
  expect hand == Hand()
}

test "a jar is carried by the point that was pressed, and stays where it's let go" {
  var kitchen = Kitchen()
  _ = lifted(edit kitchen, xy(-5.0, 60.0))
  expect (kitchen.red.pose().mouth - xy(-5.0, 70.6)).length() < 0.01
}

test "a jar can't be carried out of reach" {
  var kitchen = Kitchen()
  expect lifted(edit kitchen, xy(-900.0, 900.0)).grip?.pose.mouth == xy(-45.0, 120.0)
}

test "a jar that's let go near the floor is put down" {
  var kitchen = Kitchen()
  expect lifted(edit kitchen, xy(-25.0, 12.0)).grip is none
}

test "taking the other jar lets go of the first" {
  var kitchen = Kitchen()
  var hand = lifted(edit kitchen, xy(-15.0, 60.0))
  expect hand.press(kitchen, xy(15.0, 10.0), 3.0)
  expect hand.grip?.glaze == :blue
}

test "the wheel tips toward the other jar from either side, and comes back only to upright" {
  (x, side) = each((-15.0, 1.0), (35.0, -1.0))
  var kitchen = Kitchen()
  var hand = lifted(edit kitchen, xy(x, 60.0))
  hand.tip_by(0.25)
  expect hand.grip?.pose.tilt == side * 0.25
  hand.tip_by(-1.0)
  expect hand.grip?.pose.tilt == 0.0
}
