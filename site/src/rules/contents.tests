test "a plunge froths in proportion to its amount, and to its speed above gentle" {
  // 180 above gentle is a tenth of the 1,800 that a unit of froth takes.
  expect whipped_by(Contents(1000), 500, 320) == 50
  expect whipped_by(Contents(1000), 1000, 320) == 100
  expect whipped_by(Contents(1000), 500, 230) == 25
  expect whipped_by(Contents(1000), 500, 140) == 0
}

test "a film on the bottom isn't enough to plunge into, and nor is froth" {
  expect whipped_by(Contents(199), 500, 320) == 0
  expect whipped_by(Contents(0, froth: 900), 500, 320) == 0
  expect whipped_by(Contents(200), 500, 320) == 50
}

test "a trickle of single units froths as much as the same amount at once" {
  var contents = Contents(1000)
  for _ in 0..500 { _ = contents.plunge(1, 320) }
  expect (contents.liquid, contents.froth) == (1450, 50)
}

test "a head drains by half in 35 seconds, and is gone in four minutes" {
  var contents = Contents(6000, froth: 2000)
  for _ in 0..35 * 120 { contents.drain() }

  // 2,000 × exp(-35 / 50) is 993.
  expect 992 <= contents.froth <= 994
  for _ in 0..205 * 120 { contents.drain() }
  expect (contents.liquid, contents.froth) == (8000, 0)
}

test "a jar can't give more than it has" {
  var contents = Contents(5, froth: 9)
  expect contents.remove(Portion { liquid: 8, froth: 2 }) == Portion { liquid: 5, froth: 2 }
  expect (contents.liquid, contents.froth) == (0, 7)
}
