import ./bench { Bench }
import ./person { Across, Move, Up }
import ./space { ticks_per_second }

// Lets the jar settle at `height`, presses Pour, and waits for `seconds`.
fn Bench.pour(edit self, height: F64, seconds: Int) {
  @lift_to(height)
  @run_seconds(2)
  @start_pouring()
  @run_seconds(seconds)
}

test "a pour is recorded with its height, its froth and its spills" {
  var bench = Bench()
  bench.pour(120.0, 13)
  [pour] = bench.journal.pours else panic("there should be one pour")
  expect (pour.number, pour.from, pour.units) == (1, :red, 8000)
  expect pour.mean_height().is_near(120.0, 0.1)
  expect pour.spilled == bench.kitchen.tally().spilled > 0

  // 200 units wet the bottom and about 200 splash, and 7,600 × (342 - 140) / 1,800 is 853.
  expect 840 < pour.whipped < 870
  expect bench.kitchen.head_units() < bench.journal.most_froth < pour.whipped
}

test "a short pause doesn't end a pour, but a long one does" {
  var bench = Bench()
  bench.pour(50.0, 3)
  bench.hand.stop_pouring()
  bench.run_seconds(1)
  bench.start_pouring()
  bench.run_seconds(2)
  expect bench.journal.pours.size == 1

  bench.hand.stop_pouring()
  bench.run_seconds(4)
  bench.pour(90.0, 12)
  expect bench.journal.pours.map(pour => pour.mean_height().round()) == [90.0, 50.0]
  expect bench.journal.pours.sum(pour => pour.units) == 8000
}

// A small move, and then seconds of rest that may be long enough for the stream to turn to drips.
type Fidget = rest | touch | tip_more | tip_less | step_aside | step_up
type Rest = Int where 1 <= it <= 25
type Presses = Int where 26 <= it <= 50

test "a held jar begins a new pour just when it has paused for 3 seconds, and been moved or tipped" (
  has_head: Bool,
  presses: Presses,
  fidgets: [(Fidget, Rest); 5],
) {
  set_time_limit(120s)
  var bench = Bench()
  if has_head { bench.pour(120.0, 13) }
  bench.lift_to(60.0)
  bench.run_seconds(2)
  glaze = bench.kitchen.fuller_jar()
  var number = bench.journal.pours.size, last_drop: Int? = none, has_moved = true
  for _ in 0..presses { bench.hand.tip_by(0.03) }
  for (fidget, seconds) in fidgets {
    match fidget {
      :rest => {}
      :touch => {
        bench.make(:grab(glaze))
        bench.hand.release()
      }
      :tip_more => bench.hand.tip_by(0.001)
      :tip_less => bench.hand.tip_by(-0.001)
      :step_aside => bench.nudge(0.1, 0.0)
      :step_up => bench.nudge(0.0, 0.1)
    }

    if fidget is not :rest | :touch { has_moved = true }
    for _ in 0..seconds * ticks_per_second {
      for drop in bench.step().poured.filter(drop => drop.source == glaze.vessel) {
        has_paused = last_drop.map(then => bench.kitchen.ticks - then > 360) else true
        if has_paused and has_moved { number += 1 }
        expect drop.pour == number
        (last_drop, has_moved) = (bench.kitchen.ticks, false)
      }
    }
  }
}

test "only the latest four pours are kept" {
  var bench = Bench()
  for _ in 0..5 { bench.pour(50.0, 12) }
  expect bench.journal.pours.map(pour => pour.number) == [5, 4, 3, 2]
  expect bench.journal.pours.map(pour => pour.from.label) == ["Red", "Blue", "Red", "Blue"]
}

test "a slop is listed with its own spills, and the stream that it cut off with the rest" {
  var bench = Bench()
  bench.lift_to(120.0)
  bench.start_pouring()
  bench.run_seconds(8)
  bench.make(:grab(:blue))
  bench.make(:drag(60, 10))
  bench.run_ticks(ticks_per_second / 4)
  bench.make(:drag(-60, 10))
  bench.run_seconds(4)

  [slop, stream] = bench.journal.pours else panic("there should be two pours")
  expect (slop.from, slop.units, slop.spilled, slop.whipped) == (:blue, 12, 12, 0)
  expect stream.spilled == bench.kitchen.tally().spilled - 12 > 550
  expect stream.units == 8000 - bench.kitchen.jar(:red).units()
}

// A brisk person has a second pour under way before the first has landed.
type Brief = Int where 0 <= it <= 60

test "however pours overlap, none is listed with more spills and froth than left its jar" (
  shakes: [(Across, Up, Brief); 3],
  moves: [(Move, Brief); 8],
) {
  set_time_limit(120s)
  var bench = Bench()
  bench.pour(120.0, 6)
  var steps: List<(Move, Brief)> = [(:grab(:blue), 0)]
  for (x, y, ticks) in shakes { steps.push((:drag(x, y), ticks)) }
  steps.extend(moves)
  steps.push((:put_down, 60))

  var slumped = 0, whipped = bench.journal.pours[0].whipped
  for (move, ticks) in steps {
    bench.make(move)
    for _ in 0..ticks {
      standing = Glaze.all.filter(glaze => bench.kitchen.is_home(glaze))
      report = bench.step()
      whipped += report.landings.sum(landing => landing.whipped)
      for drop in report.poured {
        if standing.any(glaze => drop.source == glaze.vessel) { slumped += drop.portion.froth }
      }

      pours = bench.journal.pours
      expect pours.all(pour => pour.spilled + pour.whipped <= pour.units + slumped)
      expect pours.sum(pour => pour.spilled) <= bench.kitchen.tally().spilled
      expect pours.sum(pour => pour.whipped) <= whipped
    }
  }
}

test "a head that slumps off the standing jar is listed under the pour that overfilled it" {
  set_time_limit(120s)
  var bench = Bench()
  bench.lift_to(120.0)
  for _ in 0..6 {
    bench.start_pouring()
    bench.run_seconds(10)
  }

  // The last clump of the sixth pour is still in the air.
  earlier = bench.kitchen.tally().spilled + bench.kitchen.tally().falling
  var slumped = 0
  bench.start_pouring()
  for _ in 0..14 * ticks_per_second {
    slumped += bench.step().poured.filter(drop => drop.source == :blue).sum(drop => drop.units())
  }

  pour = bench.journal.pours[0]
  expect pour.number == 7 and pour.from == :red
  expect pour.spilled == bench.kitchen.tally().spilled - earlier >= slumped > 0
}
