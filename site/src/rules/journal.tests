import ./hand { Hand }
import ./person { Across, Move, Up }

data Bench { hand: Hand = Hand(), kitchen: Kitchen = Kitchen(), journal: Journal = Journal() }

fn Bench.run(edit self, seconds: Int) {
  for _ in 0..seconds * ticks_per_second { _ = @step() }
}

fn Bench.step(edit self) -> Report {
  report = @kitchen.step(@hand.step(@kitchen))
  @journal.record(@kitchen, report, @hand.grip?.glaze)
  report
}

fn Bench.pour(edit self, height: F64, seconds: Int) {
  @hand.lift_to(@kitchen, height)
  @run(2)
  @hand.start_pouring(@kitchen)
  @run(seconds)
}

test "a pour is recorded with its height, its froth and its spills" {
  var bench = Bench {}
  bench.pour(120.0, 13)
  [pour] = bench.journal.pours else panic("there should be one pour")
  expect (pour.number, pour.from, pour.units) == (1, :red, 8000)
  expect pour.mean_height().is_near(120.0, 0.1)
  expect pour.spilled == bench.kitchen.tally().spilled > 0

  // 200 units wet the bottom and about 200 splash, and 7,600 × (342 - 140) / 1,800 is 853.
  expect 840 < pour.whipped < 870
  expect bench.kitchen.head_units() < bench.journal.most_froth < pour.whipped
}

test "a short pause doesn't end a pour, but a long one does" {
  var bench = Bench {}
  bench.pour(50.0, 3)
  bench.hand.stop_pouring()
  bench.run(1)
  bench.hand.start_pouring(bench.kitchen)
  bench.run(2)
  expect bench.journal.pours.size == 1

  bench.hand.stop_pouring()
  bench.run(4)
  bench.pour(90.0, 12)
  expect bench.journal.pours.map(pour => pour.mean_height().round()) == [90.0, 50.0]
  expect bench.journal.pours.sum(pour => pour.units) == 8000
}

test "only the latest four pours are kept" {
  var bench = Bench {}
  for _ in 0..5 { bench.pour(50.0, 12) }
  expect bench.journal.pours.map(pour => pour.number) == [5, 4, 3, 2]
  expect bench.journal.pours.map(pour => pour.from.label) == ["Red", "Blue", "Red", "Blue"]
}

// A brisk person has a second pour under way before the first has landed.
type Brief = Int where 0 <= it <= 60

test "however pours overlap, none is listed with more spills and froth than left its jar" (
  shakes: [(Across, Up, Brief); 3],
  moves: [(Move, Brief); 8],
) {
  set_time_limit(120s)
  var bench = Bench {}
  bench.pour(120.0, 6)
  var steps: List<(Move, Brief)> = [(:grab(:blue), 0)]
  for (x, y, ticks) in shakes { steps.push((:drag(x, y), ticks)) }
  steps.extend(moves)
  steps.push((:put_down, 60))

  var slumped = 0, whipped = bench.journal.pours[0].whipped
  for (move, ticks) in steps {
    person.make(move, edit bench.hand, bench.kitchen)
    for _ in 0..ticks {
      standing = Glaze.all.filter(glaze => bench.kitchen.is_home(glaze))
      report = bench.step()
      whipped += report.landings.sum(landing => landing.whipped)
      for drop in report.poured {
        if standing.any(glaze => drop.source == glaze) { slumped += drop.portion.froth }
      }

      pours = bench.journal.pours
      expect pours.all(pour => pour.spilled + pour.whipped <= pour.units + slumped)
      expect pours.sum(pour => pour.spilled) <= bench.kitchen.tally().spilled
      expect pours.sum(pour => pour.whipped) <= whipped
    }
  }
}
