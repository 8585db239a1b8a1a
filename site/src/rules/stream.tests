import ./space { tick, xy }

// What's in the air after half a second of pouring `each_tick` units at a time.
fn poured(each_tick: Size) -> List<Drop> {
  var drops = List<Drop>()
  for born in 0..60 {
    drops = fall(drops, F64(born) * tick)
    drops.push(Drop {
      portion: Portion { liquid: each_tick },
      form: :thread,
      position: xy(0.0, 100.0),
      velocity: xy(20.0, 0.0),
      born,
      flow: F64(each_tick) / tick,
    })
  }

  drops
}

test "a thick stream is one unbroken thread" {
  drops = poured(12)
  expect drops.size == 60 and drops.sum(Drop.units) == 720
  for i in 1..60 { expect drops[i].follows(drops[i - 1]) }
}

test "a thin stream gathers into fewer, larger beads, and loses nothing" {
  drops = poured(2)
  expect drops.size < 50 and drops.sum(Drop.units) == 120
  expect drops.any(drop => drop.form == :bead and drop.units() >= 4)
  expect drops[drops.size - 1].form == :thread
}
