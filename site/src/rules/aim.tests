import ./bench { Bench }
import ./drop { Drop }
import ./glaze { Glaze }

// A way to stand by the other jar: which is held, how high, and the sign of the tilt that pours.
data Stance { glaze: Glaze, height: F64, side: F64 }

// `back` is how far the middle of the mouth is from that of the other jar.
fn Stance.mouth(self, back: F64) -> Vector { xy(@glaze.other().home_x - @side * back, @height) }

fn Stance.green_places(self, contents: Contents) -> List<F64> {
  List.filled_by(1500, step => F64(step) / 50.0).filter(back => {
    held = Grip { glaze: @glaze, pose: Pose { mouth: @mouth(back) } }
    Aim(held, Jar(held.pose.clear_of(@glaze.other().home_x), contents)).is_true()
  })
}

// The blue jar gets its chocolate from a pour of the red, which gives it a head of up to 5 cm.
fn at_rest(stance: Stance, back: F64, wait: Int) -> Bench {
  var bench = Bench()
  if stance.glaze == :blue {
    bench.lift_to(stance.height)
    bench.start_pouring()
    bench.run_ticks(1700)
  }

  bench.carry(stance, back, wait)
  bench
}

fn Bench.carry(edit self, stance: Stance, back: F64, wait: Int) {
  @lift_to(stance.height)
  @run_ticks(200)
  @nudge(stance.mouth(back).x - stance.glaze.home_x, 0.0)
  @run_ticks(600 + wait)
}

// `units` leaves out splashes. `unwarned` is the most of it that was ever on its way down the
// outside of the jar with no warning in the hint.
data Misses { units: Int, unwarned: Int, was_warned: Bool }

// Presses T until the jar is empty, and waits after each press for the next of `gaps` in turn.
fn Bench.tip_out(edit self, glaze: Glaze, gaps: [Int]) -> Misses {
  var missed = Map<(Int, Bool), Int>(), unwarned = 0, was_warned = false
  for press in 0..66 {
    @hand.tip_by(0.03)
    for _ in 0..if press == 65 { 240 } else { gaps[press % gaps.size] } {
      @run_ticks(1)
      outside = @kitchen.drops.filter(drop => {
        drop.source == glaze.vessel
          and drop.position.y < Shape.jar.height
          and (drop.position.x - glaze.other().home_x).abs() > 8.7
      })

      for drop in outside { missed[(drop.born, drop.form == :clump)] = drop.units() }
      if @hint().words.starts_with("The stream is missing") {
        was_warned = true
      } else if @kitchen.jar(glaze).units() > 0 {
        unwarned = max(unwarned, outside.sum(Drop.units))
      }
    }
  }

  expect @kitchen.jar(glaze).contents.liquid == 0
  Misses { units: missed.values().sum(), unwarned, was_warned }
}

type Height = Int where 25 <= it <= 120
type Back = Int where 4 <= it <= 29

// This sets which way the draft is blowing as the jar is tipped.
type Wait = Int where 0 <= it <= 1000

// The ticks from one press to the next. A held T has 4, and 40 is three presses a second.
type Gap = Int where 4 <= it <= 40

fn stance_of(glaze: Glaze, height: Int, is_rightward: Bool) -> Stance {
  Stance { glaze, height: F64(height), side: if is_rightward { 1.0 } else { -1.0 } }
}

test "at every height from 40 cm, and from either side, the green places span 5 cm" {
  (glaze, is_rightward) = (each(Glaze.all), each(true, false))

  // The second is what one pour from 120 cm leaves.
  contents = each(Contents(8000), Contents(7150, froth: 850), Contents(500))
  for height in 40..=120 {
    places = stance_of(glaze, height, is_rightward).green_places(contents)
    expect places.size > 250 and (places[places.size - 1] - places[0]) * 50.0 < F64(places.size)
  }
}

test "from either end of the green, the stream goes in whether T is held or pressed unevenly" (
  glaze: Glaze,
  height: Height,
  is_rightward: Bool,
  wait: Wait,
  gaps: [Gap; 5],
) {
  set_time_limit(120s)
  stance = stance_of(glaze, height, is_rightward)
  places = stance.green_places(Contents(8000))
  for back in [places[0], places[places.size - 1]] {
    start = at_rest(stance, back, wait)
    expect start.hint() == :tip
    var held = copy start, uneven = copy start
    expect held.tip_out(glaze, [4]).units < 30
    expect uneven.tip_out(glaze, gaps.map(gap => Int(gap))).units < 30
  }
}

test "wherever a jar is tipped, the hint warns of a stream that misses, and of no other" (
  height: Height,
  back: Back,
  is_rightward: Bool,
  wait: Wait,
  gap: Gap,
) {
  set_time_limit(120s)
  stance = stance_of(:red, height, is_rightward)
  var bench = at_rest(stance, F64(back), wait)
  misses = bench.tip_out(:red, [gap])
  expect misses.unwarned < 30

  // Close to the rim, only the draft decides, and a warning may come to nothing.
  if misses.was_warned and misses.units == 0 {
    expect [-2.5, 2.5].any(shift => {
      var nearby = at_rest(stance, F64(back) + shift, wait)
      nearby.tip_out(:red, [gap]).units > 0
    })
  }
}

test "a thick head narrows the green, and so slides into the other jar too" {
  set_time_limit(120s)
  var bench = Bench()
  bench.lift_to(120.0)
  for _ in 0..6 {
    bench.start_pouring()
    bench.run_ticks(1250)
  }

  stance = stance_of(:red, each(90, 105, 120), true)
  places = stance.green_places(bench.kitchen.jar(:red).contents)
  expect bench.kitchen.jar(:red).contents.froth > 2000 and places.size > 100
  bench.carry(stance, places[places.size - 1], 0)
  expect bench.hint() == :tip

  // A clump has 12 units.
  expect bench.tip_out(:red, [each(4, 40)]).units < 60
}

test "a dribble goes in from the back of the green at 90 cm, and is warned of at 120" {
  set_time_limit(120s)
  stance = stance_of(:red, each(40, 90, 120), true)
  places = stance.green_places(Contents(8000))
  var bench = at_rest(stance, places[places.size - 1], 0)
  misses = bench.tip_out(:red, [360])
  expect if stance.height < 120.0 { misses.units < 30 } else { misses.was_warned }
}

// Each place along the room, at `height`, from which the guide is green and ends in the cup.
fn green_for_cup(glaze: Glaze, height: F64, contents: Contents) -> List<F64> {
  List.filled_by(4500, step => F64(step) / 50.0 - 45.0).filter(x => {
    held = Grip { glaze, pose: Pose { mouth: xy(x, height) } }
    aim = Aim(held, Jar(held.pose.clear_of(glaze.other().home_x), contents), has_cup: true)
    aim.is_true() and aim.heavy.catcher() == :cup
  })
}

test "at 30 cm each jar has over 2.5 cm of green for the cup, around its own place" {
  (glaze, contents) = (each(Glaze.all), each(Contents(8000), Contents(5000, froth: 2000)))
  places = green_for_cup(glaze, 30.0, contents)
  expect places.size > 125 and places.has(glaze.home_x)
}

test "a spread that's partly in the cup and partly in the jar is red" {
  place = Pose { mouth: xy(-8.0, 50.0) }
  aim = Aim(Grip { glaze: :red, pose: place }, Jar(place, Contents(8000)), has_cup: true)
  expect aim.gentle.catcher() == :cup and aim.heavy.catcher() == :other_jar and not aim.is_true()
}

// From 55 cm up, the spread is wider than the cup.
type CupHeight = Int where 27 <= it <= 54

expect every height in 55..=120 { green_for_cup(:red, F64(height), Contents(8000)).is_empty() }

type Pours = Int where 0 <= it <= 3

test "from either end of the cup's green, the stream goes in at any pace until the cup is full" (
  pours: Pours,
  height: CupHeight,
  wait: Wait,
  gap: Gap,
) {
  set_time_limit(120s)
  var start = Bench()
  start.lift_to(120.0)
  for _ in 0..pours {
    start.start_pouring()
    start.run_ticks(1500)
  }

  start.kitchen.call_guests()
  start.lift_to(F64(height))
  start.run_ticks(200)
  glaze = start.kitchen.fuller_jar()
  places = green_for_cup(glaze, F64(height), start.kitchen.jar(glaze).contents)
  for x in [places.first(), places.last()].filter_map(place => place) {
    var still = copy start
    still.nudge(x - glaze.home_x, 0.0)
    still.run_ticks(600 + wait)
    for pace in [4, Int(gap), 120] {
      var bench = copy still
      expect bench.tip_into_cup(pace) <= 12
    }
  }
}

// Presses T every `gap` ticks until the cup overflows, and returns what missed, without splashes.
fn Bench.tip_into_cup(edit self, gap: Int) -> Int {
  began = @kitchen.ticks
  var missed = Map<(Int, Bool), Int>()
  while @kitchen.drops.all(drop => drop.source != :cup) {
    if (@kitchen.ticks - began) % gap == 0 { @hand.tip_by(0.03) }
    @run_ticks(1)
    expect @hint() != :missing and @kitchen.ticks < began + 70 * gap + 240
    for drop in @kitchen.drops {
      is_outside = drop.position.y < 7.0 and drop.position.x.abs() > 5.3
      if is_outside and drop.source?.glaze() is not none {
        missed[(drop.born, drop.form == :clump)] = drop.units()
      }
    }
  }

  missed.values().sum()
}
