fn thread(flow: F64, born: Int = 0) -> Drop {
  Drop {
    portion: Portion { liquid: 1 },
    form: :thread,
    position: xy(0.0, 100.0),
    velocity: xy(20.0, 0.0),
    born,
    flow,
  }
}

fn after_falling(take drop: Drop, fall: F64) -> Drop {
  while drop.position.y > 100.0 - fall { drop.fall(0.0) }
  drop
}

test "a fall of a meter ends at the speed and the place that the textbook gives" {
  // It takes sqrt(2 × 100 / 520) = 0.62 seconds, so it ends at 322 cm/s and 12.4 cm along.
  landed = after_falling(thread(3000.0), 100.0)
  expect landed.velocity.y.is_near(-322.0, 4.0)
  expect reach(xy(20.0, 0.0), 100.0).is_near(12.4, 0.01)

  // The draft accounts for the rest.
  expect landed.position.x.is_near(12.4, 2.0)
}

test "a stream narrows all the way down, to under half its width" {
  widths = [0.0, 10.0, 40.0, 100.0].map(fall => after_falling(thread(1500.0), fall).width())
  expect widths[0] > widths[1] > widths[2] > widths[3]
  expect widths[3] < widths[0] / 2.0
}

test "a thin stream breaks into beads, and a thick one doesn't" {
  expect after_falling(thread(200.0), 2.0).form == :thread
  expect after_falling(thread(200.0), 30.0).form == :bead
  expect after_falling(thread(1500.0), 100.0).form == :thread
}

test "a thread is only joined to the one that left just before it" {
  expect thread(900.0, born: 8).follows(thread(900.0, born: 7))
  expect not thread(900.0, born: 9).follows(thread(900.0, born: 7))
  expect not thread(900.0, born: 8).follows(Drop { ..thread(900.0, born: 7), form: :bead })
}
