import ./hand { Hand }
import ./person { Across, Move, Up }
import ./space { ticks_per_second, xy }

data Bench { hand: Hand = Hand(), kitchen: Kitchen = Kitchen(), journal: Journal = Journal() }

fn Bench.run(edit self, seconds: Int) {
  for _ in 0..seconds * ticks_per_second { _ = @step() }
}

fn Bench.step(edit self) -> Report {
  report = @kitchen.step(@hand.step(@kitchen))
  @journal.record(@kitchen, report)
  report
}

fn Bench.pour(edit self, height: F64, seconds: Int) {
  @hand.lift_to(@kitchen, height)
  @run(2)
  @hand.start_pouring(@kitchen)
  @run(seconds)
}

test "a pour is recorded with its height, its froth and its spills" {
  var bench = Bench {}
  bench.pour(120.0, 13)
  [pour] = bench.journal.pours else panic("there should be one pour")
  expect (pour.number, pour.from, pour.units) == (1, :red, 8000)
  expect pour.mean_height().is_near(120.0, 0.1)
  expect pour.spilled == bench.kitchen.tally().spilled > 0

  // 200 units wet the bottom and about 200 splash, and 7,600 × (342 - 140) / 1,800 is 853.
  expect 840 < pour.whipped < 870
  expect bench.kitchen.head_units() < bench.journal.most_froth < pour.whipped
}

test "a short pause doesn't end a pour, but a long one does" {
  var bench = Bench {}
  bench.pour(50.0, 3)
  bench.hand.stop_pouring()
  bench.run(1)
  bench.hand.start_pouring(bench.kitchen)
  bench.run(2)
  expect bench.journal.pours.size == 1

  bench.hand.stop_pouring()
  bench.run(4)
  bench.pour(90.0, 12)
  expect bench.journal.pours.map(pour => pour.mean_height().round()) == [90.0, 50.0]
  expect bench.journal.pours.sum(pour => pour.units) == 8000
}

// A small move, and then seconds of rest that may be long enough for the stream to turn to drips.
type Fidget = rest | touch | tip_more | tip_less | step_aside | step_up
type Rest = Int where 1 <= it <= 25
type Presses = Int where 26 <= it <= 50

test "a held jar begins a new pour just when it has paused for 3 seconds, and been moved or tipped" (
  has_head: Bool,
  presses: Presses,
  fidgets: [(Fidget, Rest); 5],
) {
  set_time_limit(120s)
  var bench = Bench {}
  if has_head { bench.pour(120.0, 13) }
  bench.hand.lift_to(bench.kitchen, 60.0)
  bench.run(2)
  glaze = bench.kitchen.fuller_jar()
  var number = bench.journal.pours.size, last_drop: Int? = none, has_moved = true
  for _ in 0..presses { bench.hand.tip_by(0.03) }
  for (fidget, seconds) in fidgets {
    match fidget {
      :rest => {}
      :touch => {
        person.make(:grab(glaze), edit bench.hand, bench.kitchen)
        bench.hand.release()
      }
      :tip_more => bench.hand.tip_by(0.001)
      :tip_less => bench.hand.tip_by(-0.001)
      :step_aside => bench.hand.nudge(bench.kitchen, xy(0.1, 0.0))
      :step_up => bench.hand.nudge(bench.kitchen, xy(0.0, 0.1))
    }

    if fidget is not :rest | :touch { has_moved = true }
    for _ in 0..seconds * ticks_per_second {
      for drop in bench.step().poured.filter(drop => drop.source == glaze.vessel) {
        has_paused = last_drop.map(then => bench.kitchen.ticks - then > 360) else true
        if has_paused and has_moved { number += 1 }
        expect drop.pour == number
        (last_drop, has_moved) = (bench.kitchen.ticks, false)
      }
    }
  }
}

test "only the latest four pours are kept" {
  var bench = Bench {}
  for _ in 0..5 { bench.pour(50.0, 12) }
  expect bench.journal.pours.map(pour => pour.number) == [5, 4, 3, 2]
  expect bench.journal.pours.map(pour => pour.from.label) == ["Red", "Blue", "Red", "Blue"]
}

test "a slop is listed with its own spills, and the stream that it cut off with the rest" {
  var bench = Bench {}
  bench.hand.lift_to(bench.kitchen, 120.0)
  bench.hand.start_pouring(bench.kitchen)
  bench.run(8)
  person.make(:grab(:blue), edit bench.hand, bench.kitchen)
  person.make(:drag(60, 10), edit bench.hand, bench.kitchen)
  for _ in 0..ticks_per_second / 4 { _ = bench.step() }
  person.make(:drag(-60, 10), edit bench.hand, bench.kitchen)
  bench.run(4)

  [slop, stream] = bench.journal.pours else panic("there should be two pours")
  expect (slop.from, slop.units, slop.spilled, slop.whipped) == (:blue, 12, 12, 0)
  expect stream.spilled == bench.kitchen.tally().spilled - 12 > 550
  expect stream.units == 8000 - bench.kitchen.red.units()
}

// A brisk person has a second pour under way before the first has landed.
type Brief = Int where 0 <= it <= 60

test "however pours overlap, none is listed with more spills and froth than left its jar" (
  shakes: [(Across, Up, Brief); 3],
  moves: [(Move, Brief); 8],
) {
  set_time_limit(120s)
  var bench = Bench {}
  bench.pour(120.0, 6)
  var steps: List<(Move, Brief)> = [(:grab(:blue), 0)]
  for (x, y, ticks) in shakes { steps.push((:drag(x, y), ticks)) }
  steps.extend(moves)
  steps.push((:put_down, 60))

  var slumped = 0, whipped = bench.journal.pours[0].whipped
  for (move, ticks) in steps {
    person.make(move, edit bench.hand, bench.kitchen)
    for _ in 0..ticks {
      standing = Glaze.all.filter(glaze => bench.kitchen.is_home(glaze))
      report = bench.step()
      whipped += report.landings.sum(landing => landing.whipped)
      for drop in report.poured {
        if standing.any(glaze => drop.source == glaze.vessel) { slumped += drop.portion.froth }
      }

      pours = bench.journal.pours
      expect pours.all(pour => pour.spilled + pour.whipped <= pour.units + slumped)
      expect pours.sum(pour => pour.spilled) <= bench.kitchen.tally().spilled
      expect pours.sum(pour => pour.whipped) <= whipped
    }
  }
}

test "a head that slumps off the standing jar is listed under the pour that overfilled it" {
  set_time_limit(120s)
  var bench = Bench {}
  bench.hand.lift_to(bench.kitchen, 120.0)
  for _ in 0..6 {
    bench.hand.start_pouring(bench.kitchen)
    bench.run(10)
  }

  // The last clump of the sixth pour is still in the air.
  earlier = bench.kitchen.tally().spilled + bench.kitchen.tally().falling
  var slumped = 0
  bench.hand.start_pouring(bench.kitchen)
  for _ in 0..14 * ticks_per_second {
    slumped += bench.step().poured.filter(drop => drop.source == :blue).sum(drop => drop.units())
  }

  pour = bench.journal.pours[0]
  expect pour.number == 7 and pour.from == :red
  expect pour.spilled == bench.kitchen.tally().spilled - earlier >= slumped > 0
}
