import ./bench { Bench }
import ./space { xy }

test "a jar that's resting over the other is aimed from where it really is" {
  var bench = Bench()
  expect bench.press(xy(-15.0, 20.6))

  // It rests at 44 cm, and sinks to 25 as it tips. From there its stream reaches 6.7 or more.
  bench.hand.drag_to(xy(-2.3, 25.0))
  bench.run_ticks(240)
  expect bench.hint() == :tip
}

// Holds the red jar 60 cm up, where a gentle stream goes in and a heavy one doesn't.
fn near_the_far_rim() -> Bench {
  var bench = Bench()
  bench.lift_to(60.0)
  bench.nudge(20.0, 0.0)
  bench.run_ticks(400)
  bench
}

test "a gentle stream that goes in from a red place gets no warning, and no green either" {
  var bench = near_the_far_rim()
  for _ in 0..28 {
    bench.hand.tip_by(0.03)
    bench.run_ticks(40)
  }

  expect bench.hint() == :keep_tipping and guide_for(bench.kitchen, bench.hand) is none

  // Once it has stopped dripping, the spread is back.
  bench.run_ticks(2400)
  expect bench.hint() == :aim and bench.kitchen.tally().spilled == 0
}

test "a jerk that overshoots is warned of, until the jar is tipped back" {
  var bench = near_the_far_rim()
  bench.nudge(-3.0, 0.0)
  bench.run_ticks(400)
  expect bench.hint() == :tip
  bench.hand.tip_by(1.9)
  bench.run_ticks(70)
  expect bench.hint() == :missing
  bench.hand.tip_by(-1.9)
  bench.run_ticks(240)
  expect bench.hint() == :tip and bench.kitchen.tally().spilled > 100
}

// How many ticks a newcomer takes to read a hint. Stopping the stream is a matter of reflex.
type Reading = Int where 60 <= it <= 300
type Reflex = Int where 0 <= it <= 50

test "a newcomer who does only what the hints say pleases all five, unless they're slow" (
  reading: Reading,
  reflex: Reflex,
) {
  set_time_limit(300s)
  var bench = Bench.at_feast()
  while bench.kitchen.seconds() < 300.0 {
    advice = bench.hint()
    if advice is :froth | :fill | :serve | :too_flat { bench.run_ticks(reading) }
    match advice {
      :froth => {
        bench.lift_to(120.0)
        bench.pour_across()
      }
      :fill => bench.start_filling()
      :filling => bench.run_ticks(1)
      :filled => {
        bench.run_ticks(reflex)
        bench.hand.put_down()
      }
      :serve | :too_flat => bench.serve()
      else => break
    }
  }

  expect bench.hint() == :feast_over

  // After four cups of 1,500, the rest barely froths enough for the king, so he allows no dawdling.
  pleased = bench.kitchen.outcome()?.pleased
  expect pleased == 5 or (pleased == 4 and reading > 240)
}

test "at a feast, a jar that's held off the mark is sent to the other jar, or with a head to the cup" {
  var bench = Bench.at_feast()
  for expected in [Hint.froth_or_aim, :fill_or_aim] {
    bench.lift_to(120.0)
    bench.run_ticks(360)
    expect bench.hint() == expected
    bench.pour_across()
  }
}

test "a jar has froth enough at 9% and 4% for each centimeter, of no more than 5,000 units" {
  (millimeters, units, least) =
    each((10, 2000, 260), (50, 2000, 580), (25, 5000, 950), (10, 8000, 650), (50, 8000, 1450))
  expect has_froth_for(millimeters, Contents(units - least, froth: least))
  expect not has_froth_for(millimeters, Contents(units - least + 1, froth: least - 1))
}

test "the hint goes by the jar that would fill the cup, and not by the froth on the other" {
  var bench = Bench.at_feast()
  bench.lift_to(120.0)
  bench.pour_across()

  // The head slides across first, and leaves the fuller jar nearly bare.
  bench.start_pouring()
  bench.run_ticks(600)
  bench.hand.put_down()
  bench.run_ticks(360)
  expect bench.hint() == :froth
  expect bench.kitchen.fuller_jar() == :blue

  bench.nudge(-2.0, 0.0)
  bench.lift_to(120.0)
  bench.run_ticks(240)
  expect bench.hint() == :fill_or_aim
  bench.fill_to(1200)
  bench.hand.put_down()
  expect bench.hint() == :serve
}

test "the head that's already on the cup counts, and once that's enough Pour asks for no more" {
  var bench = Bench.at_feast()
  bench.lift_to(120.0)
  bench.pour_across()
  bench.fill_to(700)
  bench.hand.put_down()
  bench.run_ticks(240)
  for (guest, expected) in [(Guest.priest, Hint.froth), (:weaver, :fill), (:farmer, :fill)] {
    bench.kitchen.choose(guest)
    expect bench.hint() == expected
  }

  bench.lift_to(60.0)
  bench.start_pouring()
  expect bench.hint() == :fill
  bench.kitchen.choose(:weaver)
  expect bench.hint() == :raise
}

test "a flat cup is called flat, and the last one isn't said to be on the floor" {
  var bench = Bench.at_feast()
  bench.fill_to(1200)
  bench.hand.put_down()
  expect bench.hint() == :too_flat
  bench.fill_to(8000)
  bench.run_ticks(3600)
  expect bench.hint() == :last_cup
  bench.serve()
  bench.run_ticks(120)
  expect bench.hint() == :feast_over
}

test "before a feast, a head that's fit for a king says to call the guests" {
  var bench = Bench()
  bench.lift_to(120.0)
  for _ in 0..4 { bench.pour_across() }
  expect bench.hint().words.ends_with("Call the guests while it stands!")
}
