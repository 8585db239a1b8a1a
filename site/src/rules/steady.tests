import ./bench { Bench }
import ./glaze { Glaze }
import ./guest { Guest, head_on }
import ./person { Across, Move, Ticks, Up }

test "the cup fills at about 400 units a second from 30 cm, whatever the head" {
  var bench = Bench.at_feast()
  bench.lift_to(120.0)
  for _ in 0..each(0, 1, 2, 5) { bench.pour_across() }
  glaze = bench.kitchen.fuller_jar()
  bench.fill_to(300)
  before = bench.kitchen.tally()
  bench.run_ticks(240)
  expect 720 < bench.kitchen.cup().units() - before.cup < 900
  expect bench.kitchen.jar(glaze).lip().y.is_near(30.0, 0.1)
  expect bench.kitchen.tally().spilled == before.spilled and bench.hand.shown_height() == 120
}

type Place = Int where -45 <= it <= 45
type Height = Int where 30 <= it <= 120

test "wherever a jar is held, it fills the cup, goes home and leaves Height alone" (
  glaze: Glaze,
  x: Place,
  height: Height,
) {
  set_time_limit(120s)
  var bench = Bench.at_feast()
  if glaze == :blue { bench.pour_across() }
  bench.lift_to(F64(height))
  bench.nudge(F64(x) - glaze.home_x, 0.0)
  bench.run_ticks(600)
  spilled = bench.kitchen.tally().spilled
  bench.fill_to(1200)
  bench.hand.put_down()
  bench.run_ticks(240)
  expect 1200 < bench.kitchen.cup().units() < 1400 and bench.kitchen.tally().spilled - spilled < 30
  expect bench.kitchen.is_home(glaze) and bench.hand.shown_height() == height
}

test "filling goes on until the jar is empty, and the overflow is listed under its pour" {
  var bench = Bench.at_feast()
  bench.fill_to(8000)
  bench.run_ticks(600)
  tally = bench.kitchen.tally()
  expect tally.red == 0 and bench.kitchen.is_home(:red) and 2300 < tally.cup < 2600
  expect bench.journal.pours.map(pour => (pour.number, pour.units, pour.spilled))
    == [(1, 8000, tally.spilled)]
}

test "Height and a touch on the jar don't move it while it fills the cup" {
  var bench = Bench.at_feast()
  bench.fill_to(200)
  bench.lift_to(100.0)
  bench.nudge(0.0, -5.0)
  bench.make(:grab(:red))
  bench.run_ticks(10)
  bench.hand.release()
  bench.run_ticks(240)
  expect bench.hand.is_filling() and bench.kitchen.jar(:red).lip().y.is_near(30.0, 0.1)
  expect bench.hand.shown_height() == 95 and bench.kitchen.tally().spilled == 0
}

type Button = pour | fill_the_cup
type Brief = Int where 0 <= it <= 80
data Tug { x: Across, y: Up, ticks: Brief, lets_go: Bool }

test "any drag does to Pour just what Height would, and does nothing to Fill the cup" (
  button: Button,
  is_held_first: Bool,
  delay: Ticks,
  tugs: [Tug; 6],
) {
  set_time_limit(120s)
  var bench = Bench.at_feast()
  bench.lift_to(60.0)
  bench.run_ticks(120)
  var below_mouth = grab_red(edit bench)
  if not is_held_first { bench.hand.release() }
  var plain = copy bench
  plain.hand.release()
  start(edit bench, button, delay)
  start(edit plain, button, delay)
  for tug in tugs {
    if bench.hand.drag is none { below_mouth = grab_red(edit bench) }
    bench.make(:drag(tug.x, tug.y))
    if button == :pour { plain.lift_to((F64(tug.y) + below_mouth).clamp(30.0, 120.0)) }
    bench.run_ticks(tug.ticks)
    plain.run_ticks(tug.ticks)
    if tug.lets_go { bench.hand.release() }
    expect bench.kitchen.jar(:red).pose() == plain.kitchen.jar(:red).pose()
    expect bench.hand.is_steered() and bench.hand.shown_height() == plain.hand.shown_height()
  }

  while bench.hand.is_steered() and bench.kitchen.cup().units() < 1200 { bench.run_ticks(1) }
  expect bench.kitchen.tally().spilled < if button == :pour { 100 } else { 50 }
}

test "the bead, the wheel, a step sideways and Stop take over under a drag, and the jar stays put" {
  button = each(Button.all)
  var bench = Bench.at_feast()
  start(edit bench, button, 360)
  _ = grab_red(edit bench)
  wandered = bench.kitchen.jar(:red).pose().to_room(xy(0.0, -10.0)) + xy(-20.0, 15.0)

  // The page says where the pointer is in every frame.
  for _ in 0..120 {
    bench.hand.drag_to(wandered)
    bench.run_ticks(1)
  }

  mouth = bench.kitchen.jar(:red).pose().mouth
  bench.make(each(Move.grab_bead, :tip(-1), :nudge(1, 0), :stop))
  expect not bench.hand.is_steered()
  if bench.hand.drag is some(:bead(_)) { return }
  for step in [xy(0.0, 0.0), xy(-3.0, 4.0)] {
    bench.hand.drag_to(wandered + step)
    bench.run_ticks(120)
    expect (bench.kitchen.jar(:red).pose().mouth - (mouth + step)).length() < 0.1
  }
}

// Returns how far below the mouth the press is.
fn grab_red(edit bench: Bench) -> F64 {
  place = bench.kitchen.jar(:red).pose()
  point = place.to_room(xy(0.0, -10.0))
  expect bench.hand.press(bench.kitchen, point, 0.0)
  place.mouth.y - point.y
}

fn start(edit bench: Bench, button: Button, ticks: Int) {
  if button == :pour { bench.start_pouring() } else { bench.start_filling() }
  bench.run_ticks(ticks)
}

test "Pour and Fill the cup take over from each other, without a trail of spills" {
  height = each(30.0, 60.0, 90.0)
  var bench = Bench.at_feast()
  bench.lift_to(height)
  bench.start_pouring()
  bench.run_ticks(600)
  bench.fill_to(600)
  bench.start_pouring()
  bench.run_ticks(360)
  expect bench.kitchen.jar(:red).lip().y.is_near(height, 0.1)
  bench.run_ticks(1200)
  expect bench.kitchen.jar(:red).units() == 0 and 600 < bench.kitchen.cup().units() < 800
  expect bench.kitchen.tally().spilled < 30
}

test "filling needs a feast, and stops when that ends" {
  var bench = Bench()
  bench.start_filling()
  expect bench == Bench()

  bench.kitchen.call_guests()
  for _ in 0..3 {
    bench.fill_to(2300)
    bench.serve()
  }

  bench.run_ticks(240)
  bench.start_filling()
  expect bench.hand.grip is none
    and bench.kitchen.is_home(:red)
    and bench.kitchen.jar(:red).units() > 900
  expect bench.kitchen.cup().units() > 0 and not bench.kitchen.can_serve()
}

// The remarks at a feast with this many pours before each guest, and `pause` ticks between steps.
fn remarks_after(pours: [Int], stop_at: Int, pause: Int) -> List<Text> {
  var bench = Bench.at_feast()
  bench.lift_to(120.0)
  for count in pours {
    for _ in 0..count {
      bench.pour_across()
      bench.run_ticks(pause)
    }

    bench.fill_to(stop_at)
    bench.hand.put_down()
    bench.run_ticks(60)
    expect 1250 <= bench.kitchen.cup().units() <= 1400
    bench.serve()
    bench.run_ticks(pause)
  }

  feast = bench.kitchen.feast else panic("there should be a feast")
  Guest.all.map(guest => "{feast.remark_of(guest)?.words else "-"}")
}

test "1, 1, 2, 3 and 5 pours from 120 cm please all five, and one each doesn't please the king" {
  set_time_limit(120s)
  (stop_at, pause) = (each(1160, 1240), each(0, 240))
  expect remarks_after([1, 1, 2, 3, 5], stop_at, pause).all(words => words == "Pleased")
  hurried = remarks_after([1, 1, 1, 1, 1], stop_at, pause)
  expect hurried[..3].all(words => words == "Pleased") and hurried[4] == "Too flat"
}

test "with the king first and the farmer last, 2, 1, 1, 1 and 1 pours please all five" {
  set_time_limit(120s)
  chooses = each(true, false)
  var bench = Bench.at_feast()
  bench.lift_to(120.0)
  for guest in reverse Guest.all {
    expect bench.kitchen.outcome() is none
    if chooses { bench.kitchen.choose(guest) }
    for _ in 0..if guest == :king { 2 } else { 1 } { bench.pour_across() }
    bench.fill_to(1200)
    bench.hand.put_down()
    bench.run_ticks(120)
    bench.serve()
  }

  feast = bench.kitchen.feast else panic("there should be a feast")
  heads = Guest.all.filter_map(guest => feast.cup_of(guest).map(head_on))
  in_order_served = if chooses { heads.reversed() } else { heads }
  for i, about in [59, 51, 47, 42, 34] { expect about - 1 <= in_order_served[i] <= about + 1 }
  expect feast.remark_of(:king) == if chooses { :pleased } else { :too_flat }
  expect feast.outcome()?.pleased == if chooses { 5 } else { 4 }
}
