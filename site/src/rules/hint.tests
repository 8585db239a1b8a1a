import ./space { xy }

test "a jar that's resting over the other is aimed from where it really is" {
  var hand = Hand(), kitchen = Kitchen()
  expect hand.press(kitchen, xy(-15.0, 20.6), 3.0)

  // From 25 cm its stream would reach 8.1, which is short. It rests at 44, and so reaches 11.7.
  hand.drag_to(xy(-2.3, 25.0))
  for _ in 0..240 { _ = kitchen.step(hand.step(kitchen)) }
  expect hint_for(kitchen, hand) == :tip
}
