import ./host { Host }
import ./space { xy }

test "a jar that's resting over the other is aimed from where it really is" {
  var hand = Hand(), kitchen = Kitchen()
  expect hand.press(kitchen, xy(-15.0, 20.6), 3.0)

  // It rests at 44 cm, and sinks to 25 as it tips. From there its stream reaches 6.7 or more.
  hand.drag_to(xy(-2.3, 25.0))
  for _ in 0..240 { _ = kitchen.step(hand.step(kitchen)) }
  expect hint_for(kitchen, hand) == :tip
}

// Holds the red jar 60 cm up, where a gentle stream goes in and a heavy one doesn't.
fn near_the_far_rim() -> (Hand, Kitchen) {
  var hand = Hand(), kitchen = Kitchen()
  hand.lift_to(kitchen, 60.0)
  hand.nudge(kitchen, xy(20.0, 0.0))
  _ = hint_after(edit hand, edit kitchen, 400)
  (hand, kitchen)
}

fn hint_after(edit hand: Hand, edit kitchen: Kitchen, ticks: Int) -> Hint {
  for _ in 0..ticks { _ = kitchen.step(hand.step(kitchen)) }
  hint_for(kitchen, hand)
}

test "a gentle stream that goes in from a red place gets no warning, and no green either" {
  var (hand, kitchen) = near_the_far_rim()
  for _ in 0..28 {
    hand.tip_by(0.03)
    _ = hint_after(edit hand, edit kitchen, 40)
  }

  expect hint_for(kitchen, hand) == :keep_tipping and guide_for(kitchen, hand) is none

  // Once it has stopped dripping, the spread is back.
  expect hint_after(edit hand, edit kitchen, 2400) == :aim and kitchen.tally().spilled == 0
}

test "a jerk that overshoots is warned of, until the jar is tipped back" {
  var (hand, kitchen) = near_the_far_rim()
  hand.nudge(kitchen, xy(-3.0, 0.0))
  expect hint_after(edit hand, edit kitchen, 400) == :tip
  hand.tip_by(1.9)
  expect hint_after(edit hand, edit kitchen, 70) == :missing
  hand.tip_by(-1.9)
  expect hint_after(edit hand, edit kitchen, 240) == :tip and kitchen.tally().spilled > 100
}

// How many ticks a newcomer takes to read a hint. Stopping the stream is a matter of reflex.
type Reading = Int where 60 <= it <= 300
type Reflex = Int where 0 <= it <= 50

test "a newcomer who does only what the hints say pleases all five, unless they're slow" (
  reading: Reading,
  reflex: Reflex,
) {
  set_time_limit(300s)
  var host = Host()
  while host.kitchen.seconds() < 300.0 {
    advice = hint_for(host.kitchen, host.hand)
    if advice is :froth | :fill | :serve | :too_flat { host.run(reading) }
    match advice {
      :froth => {
        host.lift_to(120.0)
        host.pour_across()
      }
      :fill => host.start_filling()
      :filling => host.run(1)
      :filled => {
        host.run(reflex)
        host.hand.put_down()
      }
      :serve | :too_flat => host.serve()
      else => break
    }
  }

  expect hint_for(host.kitchen, host.hand) == :feast_over

  // After four cups of 1,500, the rest barely froths enough for the king, so he allows no dawdling.
  pleased = host.kitchen.outcome()?.pleased
  expect pleased == 5 or (pleased == 4 and reading > 240)
}

test "at a feast, a jar that's held off the mark is sent to the other jar, or with a head to the cup" {
  var host = Host()
  for expected in [Hint.froth_or_aim, :fill_or_aim] {
    host.lift_to(120.0)
    host.run(360)
    expect hint_for(host.kitchen, host.hand) == expected
    host.pour_across()
  }
}

test "a jar has froth enough at 9% and 4% for each centimeter, of no more than 5,000 units" {
  (millimeters, units, least) =
    each((10, 2000, 260), (50, 2000, 580), (25, 5000, 950), (10, 8000, 650), (50, 8000, 1450))
  expect has_froth_for(millimeters, Contents(units - least, froth: least))
  expect not has_froth_for(millimeters, Contents(units - least + 1, froth: least - 1))
}

test "the hint goes by the jar that would fill the cup, and not by the froth on the other" {
  var host = Host()
  host.lift_to(120.0)
  host.pour_across()

  // The head slides across first, and leaves the fuller jar nearly bare.
  host.hand.start_pouring(host.kitchen)
  host.run(600)
  host.hand.put_down()
  expect hint_after(edit host.hand, edit host.kitchen, 360) == :froth
  expect host.kitchen.fuller_jar() == :blue

  host.hand.nudge(host.kitchen, xy(-2.0, 0.0))
  host.lift_to(120.0)
  expect hint_after(edit host.hand, edit host.kitchen, 240) == :fill_or_aim
  host.fill_to(1200)
  host.hand.put_down()
  expect hint_for(host.kitchen, host.hand) == :serve
}

test "the head that's already on the cup counts, and once that's enough Pour asks for no more" {
  var host = Host()
  host.lift_to(120.0)
  host.pour_across()
  host.fill_to(700)
  host.hand.put_down()
  host.run(240)
  for (guest, expected) in [(Guest.priest, Hint.froth), (:weaver, :fill), (:farmer, :fill)] {
    host.kitchen.choose(guest)
    expect hint_for(host.kitchen, host.hand) == expected
  }

  host.lift_to(60.0)
  host.hand.start_pouring(host.kitchen)
  expect hint_for(host.kitchen, host.hand) == :fill
  host.kitchen.choose(:weaver)
  expect hint_for(host.kitchen, host.hand) == :raise
}

test "a flat cup is called flat, and the last one isn't said to be on the floor" {
  var host = Host()
  host.fill_to(1200)
  host.hand.put_down()
  expect hint_for(host.kitchen, host.hand) == :too_flat
  host.fill_to(8000)
  expect hint_after(edit host.hand, edit host.kitchen, 3600) == :last_cup
  host.serve()
  expect hint_after(edit host.hand, edit host.kitchen, 120) == :feast_over
}

test "before a feast, a head that's fit for a king says to call the guests" {
  var host = Host {}
  host.lift_to(120.0)
  for _ in 0..4 { host.pour_across() }
  expect hint_for(host.kitchen, host.hand).words.ends_with("Call the guests while it stands!")
}
