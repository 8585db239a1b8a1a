import ./aim { Aim }
import ./bench { Bench }
import ./person { Across, Move, Ticks, Up }

// The red jar has been dragged by its middle to `to`, and let go.
fn lifted(to: Vector) -> Bench {
  var bench = Bench()
  expect bench.press(xy(-15.0, 10.0))
  bench.hand.drag_to(to)
  bench.hand.release()
  bench.run_seconds(2)
  bench
}

test "a press on the wall takes hold of nothing" {
  var hand = Hand()
  expect not hand.press(Kitchen(), xy(0.0, 10.0), 3.0)
  hand.drag_to(xy(0.0, 60.0))
  expect hand == Hand()
}

test "a jar is carried by the point that was pressed, and stays where it's let go" {
  bench = lifted(xy(-5.0, 60.0))
  expect (bench.kitchen.jar(:red).pose().mouth - xy(-5.0, 70.6)).length() < 0.01
}

test "a jar can't be carried out of reach" {
  expect lifted(xy(-900.0, 900.0)).hand.grip?.pose.mouth == xy(-45.0, 120.0)
}

test "a jar that's let go near the floor is put down" {
  expect lifted(xy(-25.0, 12.0)).hand.grip is none
}

test "taking the other jar lets go of the first" {
  var bench = lifted(xy(-15.0, 60.0))
  expect bench.press(xy(15.0, 10.0))
  expect bench.hand.grip?.glaze == :blue
}

test "the slack around the bead doesn't take a press away from the jar" {
  bench = lifted(xy(-15.0, 60.0))

  // The jar's foot is 50 cm up, and the bead is at 44.5.
  expect bench.hand.target_at(bench.kitchen, xy(-15.0, 52.0), 14.0) == :jar(:red)
  expect bench.hand.target_at(bench.kitchen, xy(-25.0, 42.0), 14.0) == :bead
}

test "the wheel tips toward the other jar from either side, and comes back only to upright" {
  (x, side) = each((-15.0, 1.0), (35.0, -1.0))
  var bench = lifted(xy(x, 60.0))
  bench.hand.tip_by(0.25)
  expect bench.hand.grip?.pose.tilt == side * 0.25
  bench.hand.tip_by(-1.0)
  expect bench.hand.grip?.pose.tilt == 0.0
}

test "a jar that has poured before, and is taken hold of twice, still tips toward the other" {
  var bench = Bench()
  for _ in 0..2 {
    bench.start_pouring()
    bench.run_seconds(13)
  }

  // The red jar last poured to the right, and is now carried to the right of the blue one.
  bench.lift_to(70.0)
  bench.run_seconds(2)
  expect bench.press(xy(-15.0, 60.0))
  bench.hand.drag_to(xy(33.0, 60.0))
  bench.hand.release()
  bench.run_seconds(3)
  for _ in 0..10 {
    bench.hand.tip_by(0.2)
    bench.run_seconds(1)
  }

  expect bench.kitchen.tally().spilled < 80 and bench.kitchen.jar(:red).units() == 0
}

test "a steady pour goes there and back from any height, and loses under 1% to splashes" {
  var bench = Bench()
  bench.lift_to(each(30.0, 45.0, 80.0, 120.0))
  for glaze in [Glaze.red, Glaze.blue, Glaze.red, Glaze.blue] {
    bench.start_pouring()
    for _ in 0..13 * 120 {
      _ = bench.step()

      // A splash has no source, so this is the stream itself, which never gets past the rim.
      for drop in bench.kitchen.drops {
        if drop.source is none or drop.position.y > Shape.jar.height { continue }
        expect (drop.position.x - glaze.other().home_x).abs() < Shape.jar.outer_radius()
      }
    }

    expect bench.kitchen.jar(glaze).units() == 0
    expect bench.hand.grip is none and not bench.hand.is_steered()
  }

  expect bench.kitchen.tally().spilled < 8000 / 100
}

test "a steady pour can be made from the far side" {
  var bench = lifted(xy(40.0, 60.0))
  bench.start_pouring()
  bench.run_seconds(14)
  expect bench.kitchen.jar(:blue).units() > 7980 and bench.kitchen.is_home(:red)
}

test "a steady pour keeps its aim while the jar is raised and lowered" {
  var bench = Bench()
  bench.start_pouring()
  for height in [40.0, 120.0, 40.0] {
    bench.run_seconds(2)
    bench.lift_to(height)
  }

  bench.run_seconds(8)
  expect bench.kitchen.jar(:blue).units() > 7950
}

test "stopping a pour rights the jar, and keeps it in the air with the rest" {
  var bench = Bench()
  bench.start_pouring()
  bench.run_seconds(5)
  bench.hand.stop_pouring()
  bench.run_seconds(2)
  left = bench.kitchen.jar(:red).units()
  bench.run_seconds(2)
  expect 2000 < left < 7000 and bench.kitchen.jar(:red).units() == left
  expect bench.kitchen.jar(:red).pose().mouth.y.is_near(60.0, 0.1)
    and bench.kitchen.tally().spilled < 10
}

test "pouring from an empty jar puts it down, and takes the full one" {
  var bench = Bench()
  expect bench.press(xy(15.0, 10.0))
  bench.hand.drag_to(xy(-15.0, 60.0))
  bench.hand.release()
  bench.run_seconds(2)
  bench.start_pouring()
  bench.run_seconds(14)
  expect bench.kitchen.jar(:blue).units() > 7980
}

test "a jar that's let go in the air stays there while the other is still on its way home" {
  var bench = lifted(xy(-45.0, 110.0))
  expect bench.press(xy(15.0, 10.0))
  bench.hand.drag_to(xy(30.0, 60.0))
  bench.run_ticks(60)
  bench.hand.release()
  expect not bench.kitchen.is_home(:red)
  for _ in 0..120 {
    _ = bench.step()
    expect bench.kitchen.jar(:blue).pose().mouth.y > 69.0
  }
}

test "whatever a person does, the jars stay in the room, and can then be poured as usual" (
  moves: [(Move, Ticks); 12],
) {
  set_time_limit(120s)
  for has_guests in [false, true] { play(moves, has_guests: has_guests) }
}

test "a pour is over once the jar is empty, even if a splash then falls back into it" {
  play([
    (:stop, 0), (:release, 12), (:lift(0), 140), (:pour, 139), (:pour, 181), (:release, 152),
    (:lift(118), 42), (:pour, 15), (:pour, 195), (:grab(:blue), 182), (:put_down, 140),
    (:pour, 119),
  ])
}

fn play(moves: [(Move, Ticks)], has_guests: Bool = false) {
  var bench = if has_guests { Bench.at_feast() } else { Bench() }
  for (move, ticks) in moves {
    bench.make(move)
    for _ in 0..ticks {
      _ = bench.step()
      for glaze in Glaze.all {
        place = bench.kitchen.jar(glaze).pose()
        expect place.mouth.x.abs() < 46.0 and place.mouth.y < 121.0 and place.tilt.abs() < 2.0
        expect place.corners().all(corner => corner.y > -0.001)
      }
    }
  }

  bench.hand.put_down()
  bench.run_seconds(6)
  expect bench.kitchen.is_home(:red) and bench.kitchen.is_home(:blue)

  // Nothing is in the air, but for the last drips from a cup that was overfilled.
  expect bench.kitchen.drops.all(drop => drop.source == :cup)

  (glaze, spilled) = (bench.kitchen.fuller_jar(), bench.kitchen.tally().spilled)
  bench.start_pouring()
  deadline = bench.kitchen.seconds() + 14.0
  while bench.hand.is_pouring() {
    _ = bench.step()
    expect bench.kitchen.seconds() < deadline
  }

  expect bench.kitchen.jar(glaze).units() == 0 and bench.hand.grip is none
  bench.run_seconds(3)
  expect bench.kitchen.tally().spilled - spilled < 80
}

test "whatever came before, a jar tips toward the side that its dotted line leaves from" (
  moves: [(Move, Ticks); 4],
  glaze: Glaze,
  x: Across,
  y: Up,
) {
  var bench = Bench()
  bench.perform(moves)
  carry: List<(Move, Ticks)> = [
    (:stop, 200),
    (:grab(glaze), 0),
    (:drag(x, y), 200),
    (:release, 200),
  ]
  bench.perform(carry)
  held = bench.hand.grip else return
  aim = Aim(held, bench.kitchen.jar(held.glaze))

  bench.hand.tip_by(0.5)
  bench.run_seconds(1)
  expect bench.kitchen.jar(held.glaze).pose().tilt * aim.gentle.velocity.x > 0.0
}
