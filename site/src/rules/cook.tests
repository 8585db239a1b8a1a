import ./bench { Bench }

test "in about a minute the cook raises a head that stands above the rim, and spills under 1%" {
  var cook = Cook(), bench = Bench()
  while cook.step(edit bench.hand, bench.kitchen) {
    _ = bench.step()
    expect bench.kitchen.seconds() < 70.0
  }

  expect cook.pours_begun == 5 and bench.kitchen.jar(:red).units() == 0 and bench.hand.grip is none
  expect bench.kitchen.jar(:blue).froth_level() > 2.0 and bench.kitchen.tally().spilled < 80
}
