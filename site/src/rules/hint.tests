import ./space { xy }

test "a jar that's resting over the other is aimed from where it really is" {
  var hand = Hand(), kitchen = Kitchen()
  expect hand.press(kitchen, xy(-15.0, 20.6), 3.0)

  // It rests at 44 cm, and sinks to 25 as it tips. From there its stream reaches 6.7 or more.
  hand.drag_to(xy(-2.3, 25.0))
  for _ in 0..240 { _ = kitchen.step(hand.step(kitchen)) }
  expect hint_for(kitchen, hand) == :tip
}

// Holds the red jar 60 cm up, where a gentle stream goes in and a heavy one doesn't.
fn near_the_far_rim() -> (Hand, Kitchen) {
  var hand = Hand(), kitchen = Kitchen()
  hand.lift_to(kitchen, 60.0)
  hand.nudge(kitchen, xy(20.0, 0.0))
  _ = hint_after(edit hand, edit kitchen, 400)
  (hand, kitchen)
}

fn hint_after(edit hand: Hand, edit kitchen: Kitchen, ticks: Int) -> Hint {
  for _ in 0..ticks { _ = kitchen.step(hand.step(kitchen)) }
  hint_for(kitchen, hand)
}

test "a gentle stream that goes in from a red place gets no warning, and no green either" {
  var (hand, kitchen) = near_the_far_rim()
  for _ in 0..28 {
    hand.tip_by(0.03)
    _ = hint_after(edit hand, edit kitchen, 40)
  }

  expect hint_for(kitchen, hand) == :keep_tipping and guide_for(kitchen, hand) is none

  // Once it has stopped dripping, the spread is back.
  expect hint_after(edit hand, edit kitchen, 2400) == :aim and kitchen.tally().spilled == 0
}

test "a jerk that overshoots is warned of, until the jar is tipped back" {
  var (hand, kitchen) = near_the_far_rim()
  hand.nudge(kitchen, xy(-3.0, 0.0))
  expect hint_after(edit hand, edit kitchen, 400) == :tip
  hand.tip_by(1.9)
  expect hint_after(edit hand, edit kitchen, 70) == :missing
  hand.tip_by(-1.9)
  expect hint_after(edit hand, edit kitchen, 240) == :tip and kitchen.tally().spilled > 100
}
