import ./aim { Aim }
import ./person { Across, Move, Ticks, Up, make }

fn lifted(edit kitchen: Kitchen, to: Vector) -> Hand {
  var hand = Hand()
  expect hand.press(kitchen, xy(-15.0, 10.0), 3.0)
  hand.drag_to(to)
  hand.release()
  run(edit hand, edit kitchen, 2)
  hand
}

fn run(edit hand: Hand, edit kitchen: Kitchen, seconds: Int) {
  for _ in 0..seconds * 120 { _ = kitchen.step(hand.step(kitchen)) }
}

test "a press on the wall takes hold of nothing" {
  var hand = Hand()
  expect not hand.press(Kitchen(), xy(0.0, 10.0), 3.0)
  hand.drag_to(xy(0.0, 60.0))
  expect hand == Hand()
}

test "a jar is carried by the point that was pressed, and stays where it's let go" {
  var kitchen = Kitchen()
  _ = lifted(edit kitchen, xy(-5.0, 60.0))
  expect (kitchen.red.pose().mouth - xy(-5.0, 70.6)).length() < 0.01
}

test "a jar can't be carried out of reach" {
  var kitchen = Kitchen()
  expect lifted(edit kitchen, xy(-900.0, 900.0)).grip?.pose.mouth == xy(-45.0, 120.0)
}

test "a jar that's let go near the floor is put down" {
  var kitchen = Kitchen()
  expect lifted(edit kitchen, xy(-25.0, 12.0)).grip is none
}

test "taking the other jar lets go of the first" {
  var kitchen = Kitchen()
  var hand = lifted(edit kitchen, xy(-15.0, 60.0))
  expect hand.press(kitchen, xy(15.0, 10.0), 3.0)
  expect hand.grip?.glaze == :blue
}

test "the slack around the bead doesn't take a press away from the jar" {
  var kitchen = Kitchen()
  hand = lifted(edit kitchen, xy(-15.0, 60.0))

  // The jar's foot is 50 cm up, and the bead is at 44.5.
  expect hand.target_at(kitchen, xy(-15.0, 52.0), 14.0) == :jar(:red)
  expect hand.target_at(kitchen, xy(-25.0, 42.0), 14.0) == :bead
}

test "the wheel tips toward the other jar from either side, and comes back only to upright" {
  (x, side) = each((-15.0, 1.0), (35.0, -1.0))
  var kitchen = Kitchen()
  var hand = lifted(edit kitchen, xy(x, 60.0))
  hand.tip_by(0.25)
  expect hand.grip?.pose.tilt == side * 0.25
  hand.tip_by(-1.0)
  expect hand.grip?.pose.tilt == 0.0
}

test "a jar that has poured before, and is taken hold of twice, still tips toward the other" {
  var hand = Hand(), kitchen = Kitchen()
  for _ in 0..2 {
    hand.start_pouring(kitchen)
    run(edit hand, edit kitchen, 13)
  }

  // The red jar last poured to the right, and is now carried to the right of the blue one.
  hand.lift_to(kitchen, 70.0)
  run(edit hand, edit kitchen, 2)
  expect hand.press(kitchen, xy(-15.0, 60.0), 3.0)
  hand.drag_to(xy(33.0, 60.0))
  hand.release()
  run(edit hand, edit kitchen, 3)
  for _ in 0..10 {
    hand.tip_by(0.2)
    run(edit hand, edit kitchen, 1)
  }

  expect kitchen.tally().spilled < 80 and kitchen.red.units() == 0
}

test "a steady pour goes there and back from any height, and loses under 1% to splashes" {
  var hand = Hand(), kitchen = Kitchen()
  hand.lift_to(kitchen, each(30.0, 45.0, 80.0, 120.0))
  for glaze in [Glaze.red, Glaze.blue, Glaze.red, Glaze.blue] {
    hand.start_pouring(kitchen)
    for _ in 0..13 * 120 {
      _ = kitchen.step(hand.step(kitchen))

      // A splash has no source, so this is the stream itself, which never gets past the rim.
      for drop in kitchen.drops {
        if drop.source is none or drop.position.y > pose.height { continue }
        expect (drop.position.x - glaze.other().home_x).abs() < pose.outer_radius
      }
    }

    expect kitchen.jar(glaze).units() == 0
    expect hand.grip is none and not hand.is_pouring()
  }

  expect kitchen.tally().spilled < 8000 / 100
}

test "a steady pour can be made from the far side" {
  var kitchen = Kitchen()
  var hand = lifted(edit kitchen, xy(40.0, 60.0))
  hand.start_pouring(kitchen)
  run(edit hand, edit kitchen, 14)
  expect kitchen.blue.units() > 7980 and kitchen.is_home(:red)
}

test "a steady pour keeps its aim while the jar is raised and lowered" {
  var hand = Hand(), kitchen = Kitchen()
  hand.start_pouring(kitchen)
  for height in [40.0, 120.0, 40.0] {
    run(edit hand, edit kitchen, 2)
    hand.lift_to(kitchen, height)
  }

  run(edit hand, edit kitchen, 8)
  expect kitchen.blue.units() > 7950
}

test "stopping a pour rights the jar, and keeps it in the air with the rest" {
  var hand = Hand(), kitchen = Kitchen()
  hand.start_pouring(kitchen)
  run(edit hand, edit kitchen, 5)
  hand.stop_pouring()
  run(edit hand, edit kitchen, 2)
  left = kitchen.red.units()
  run(edit hand, edit kitchen, 2)
  expect 2000 < left < 7000 and kitchen.red.units() == left
  expect kitchen.red.pose().mouth.y.is_near(60.0, 0.1) and kitchen.tally().spilled < 10
}

test "pouring from an empty jar puts it down, and takes the full one" {
  var hand = Hand(), kitchen = Kitchen()
  expect hand.press(kitchen, xy(15.0, 10.0), 3.0)
  hand.drag_to(xy(-15.0, 60.0))
  hand.release()
  run(edit hand, edit kitchen, 2)
  hand.start_pouring(kitchen)
  run(edit hand, edit kitchen, 14)
  expect kitchen.blue.units() > 7980
}

test "a jar that's let go in the air stays there while the other is still on its way home" {
  var kitchen = Kitchen()
  var hand = lifted(edit kitchen, xy(-45.0, 110.0))
  expect hand.press(kitchen, xy(15.0, 10.0), 3.0)
  hand.drag_to(xy(30.0, 60.0))
  for _ in 0..60 { _ = kitchen.step(hand.step(kitchen)) }
  hand.release()
  expect not kitchen.is_home(:red)
  for _ in 0..120 {
    _ = kitchen.step(hand.step(kitchen))
    expect kitchen.blue.pose().mouth.y > 69.0
  }
}

test "whatever a person does, the jars stay in the room, and can then be poured as usual" (
  moves: [(Move, Ticks); 12],
) {
  set_time_limit(120s)
  for has_guests in [false, true] { play(moves, has_guests: has_guests) }
}

test "a pour is over once the jar is empty, even if a splash then falls back into it" {
  play([
    (:stop, 0), (:release, 12), (:lift(0), 140), (:pour, 139), (:pour, 181), (:release, 152),
    (:lift(118), 42), (:pour, 15), (:pour, 195), (:grab(:blue), 182), (:put_down, 140),
    (:pour, 119),
  ])
}

fn play(moves: [(Move, Ticks)], has_guests: Bool = false) {
  var hand = Hand(), kitchen = Kitchen()
  if has_guests { kitchen.call_guests() }
  for (move, ticks) in moves {
    make(move, edit hand, kitchen)
    for _ in 0..ticks {
      _ = kitchen.step(hand.step(kitchen))
      for glaze in Glaze.all {
        place = kitchen.jar(glaze).pose()
        expect place.mouth.x.abs() < 46.0 and place.mouth.y < 121.0 and place.tilt.abs() < 2.0
        expect place.corners().all(corner => corner.y > -0.001)
      }
    }
  }

  hand.put_down()
  run(edit hand, edit kitchen, 6)
  expect kitchen.is_home(:red) and kitchen.is_home(:blue)

  // Nothing is in the air, but for the last drips from a cup that was overfilled.
  expect kitchen.drops.all(drop => drop.source == :cup)

  (glaze, spilled) = (kitchen.fuller_jar(), kitchen.tally().spilled)
  hand.start_pouring(kitchen)
  deadline = kitchen.seconds() + 14.0
  while hand.is_pouring() {
    _ = kitchen.step(hand.step(kitchen))
    expect kitchen.seconds() < deadline
  }

  expect kitchen.jar(glaze).units() == 0 and hand.grip is none
  run(edit hand, edit kitchen, 3)
  expect kitchen.tally().spilled - spilled < 80
}

test "whatever came before, a jar tips toward the side that its dotted line leaves from" (
  moves: [(Move, Ticks); 4],
  glaze: Glaze,
  x: Across,
  y: Up,
) {
  var hand = Hand(), kitchen = Kitchen()
  person.perform(moves, edit hand, edit kitchen)
  carry: List<(Move, Ticks)> = [
    (:stop, 200),
    (:grab(glaze), 0),
    (:drag(x, y), 200),
    (:release, 200),
  ]
  person.perform(carry, edit hand, edit kitchen)
  held = hand.grip else return
  aim = Aim(held, kitchen.jar(held.glaze))

  hand.tip_by(0.5)
  run(edit hand, edit kitchen, 1)
  expect kitchen.jar(held.glaze).pose().tilt * aim.gentle.velocity.x > 0.0
}
