import ./hand { Hand }

data Bench { hand: Hand = Hand(), kitchen: Kitchen = Kitchen(), journal: Journal = Journal() }

fn Bench.run(edit self, seconds: Int) {
  for _ in 0..seconds * ticks_per_second {
    report = @kitchen.step(@hand.step(@kitchen))
    @journal.record(@kitchen, report, @hand.grip?.glaze)
  }
}

fn Bench.pour(edit self, height: F64, seconds: Int) {
  @hand.lift_to(@kitchen, height)
  @run(2)
  @hand.start_pouring(@kitchen)
  @run(seconds)
}

test "a pour is recorded with its height, its froth and its spills" {
  var bench = Bench {}
  bench.pour(120.0, 13)
  [pour] = bench.journal.pours else panic("there should be one pour")
  expect (pour.number, pour.from, pour.units) == (1, :red, 8000)
  expect pour.mean_height().is_near(120.0, 0.1)
  expect pour.spilled == bench.kitchen.tally().spilled > 0

  // 200 units wet the bottom and about 200 splash, and 7,600 × (342 - 140) / 1,800 is 853.
  expect 840 < pour.whipped < 870
  expect bench.kitchen.head_units() < bench.journal.most_froth < pour.whipped
}

test "a short pause doesn't end a pour, but a long one does" {
  var bench = Bench {}
  bench.pour(50.0, 3)
  bench.hand.stop_pouring()
  bench.run(1)
  bench.hand.start_pouring(bench.kitchen)
  bench.run(2)
  expect bench.journal.pours.size == 1

  bench.hand.stop_pouring()
  bench.run(4)
  bench.pour(90.0, 12)
  expect bench.journal.pours.map(pour => pour.mean_height().round()) == [90.0, 50.0]
  expect bench.journal.pours.sum(pour => pour.units) == 8000
}

test "only the latest four pours are kept" {
  var bench = Bench {}
  for _ in 0..5 { bench.pour(50.0, 12) }
  expect bench.journal.pours.map(pour => pour.number) == [5, 4, 3, 2]
  expect bench.journal.pours.map(pour => pour.from.label) == ["Red", "Blue", "Red", "Blue"]
}
