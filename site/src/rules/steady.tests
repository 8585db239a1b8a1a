import ./glaze { Glaze }
import ./guest { Guest, head_on }
import ./host { Host }
import ./person { Across, Move, Ticks, Up }

test "the cup fills at about 400 units a second from 30 cm, whatever the head" {
  var host = Host()
  host.lift_to(120.0)
  for _ in 0..each(0, 1, 2, 5) { host.pour_across() }
  glaze = host.kitchen.fuller_jar()
  host.fill_to(300)
  before = host.kitchen.tally()
  host.run(240)
  expect 720 < host.kitchen.cup.units() - before.cup < 900
  expect host.kitchen.jar(glaze).lip().y.is_near(30.0, 0.1)
  expect host.kitchen.tally().spilled == before.spilled and host.hand.shown_height() == 120
}

type Place = Int where -45 <= it <= 45
type Height = Int where 30 <= it <= 120

test "wherever a jar is held, it fills the cup, goes home and leaves Height alone" (
  glaze: Glaze,
  x: Place,
  height: Height,
) {
  set_time_limit(120s)
  var host = Host()
  if glaze == :blue { host.pour_across() }
  host.lift_to(F64(height))
  host.hand.nudge(host.kitchen, xy(F64(x) - glaze.home_x, 0.0))
  host.run(600)
  spilled = host.kitchen.tally().spilled
  host.fill_to(1200)
  host.hand.put_down()
  host.run(240)
  expect 1200 < host.kitchen.cup.units() < 1400 and host.kitchen.tally().spilled - spilled < 30
  expect host.kitchen.is_home(glaze) and host.hand.shown_height() == height
}

test "filling goes on until the jar is empty, and the overflow is listed under its pour" {
  var host = Host()
  host.fill_to(8000)
  host.run(600)
  tally = host.kitchen.tally()
  expect tally.red == 0 and host.kitchen.is_home(:red) and 2300 < tally.cup < 2600
  expect host.journal.pours.map(pour => (pour.number, pour.units, pour.spilled))
    == [(1, 8000, tally.spilled)]
}

test "Height and a touch on the jar don't move it while it fills the cup" {
  var host = Host()
  host.fill_to(200)
  host.lift_to(100.0)
  host.hand.nudge(host.kitchen, xy(0.0, -5.0))
  person.make(:grab(:red), edit host.hand, host.kitchen)
  host.run(10)
  host.hand.release()
  host.run(240)
  expect host.hand.is_filling() and host.kitchen.red.lip().y.is_near(30.0, 0.1)
  expect host.hand.shown_height() == 95 and host.kitchen.tally().spilled == 0
}

type Brief = Int where 0 <= it <= 80
data Tug { x: Across, y: Up, ticks: Brief, lets_go: Bool }

test "any drag does to Pour just what Height would, and does nothing to Fill the cup" (
  into: Shape,
  is_held_first: Bool,
  delay: Ticks,
  tugs: [Tug; 6],
) {
  set_time_limit(120s)
  var host = Host()
  host.lift_to(60.0)
  host.run(120)
  var below_mouth = grab_red(edit host)
  if not is_held_first { host.hand.release() }
  var plain = copy host
  plain.hand.release()
  start(edit host, into, delay)
  start(edit plain, into, delay)
  for tug in tugs {
    if host.hand.drag is none { below_mouth = grab_red(edit host) }
    person.make(:drag(tug.x, tug.y), edit host.hand, host.kitchen)
    if into == :jar { plain.lift_to((F64(tug.y) + below_mouth).clamp(30.0, 120.0)) }
    host.run(tug.ticks)
    plain.run(tug.ticks)
    if tug.lets_go { host.hand.release() }
    expect host.kitchen.red.pose() == plain.kitchen.red.pose()
    expect host.hand.is_pouring() and host.hand.shown_height() == plain.hand.shown_height()
  }

  while host.hand.is_pouring() and host.kitchen.cup.units() < 1200 { host.run(1) }
  expect host.kitchen.tally().spilled < if into == :jar { 100 } else { 50 }
}

test "the bead, the wheel, a step sideways and Stop take over under a drag, and the jar stays put" {
  into = each(Shape.jar, :cup)
  var host = Host()
  start(edit host, into, 360)
  _ = grab_red(edit host)
  wandered = host.kitchen.red.pose().to_room(xy(0.0, -10.0)) + xy(-20.0, 15.0)

  // The page says where the pointer is in every frame.
  for _ in 0..120 {
    host.hand.drag_to(wandered)
    host.run(1)
  }

  mouth = host.kitchen.red.pose().mouth
  person.make(each(Move.grab_bead, :tip(-1), :nudge(1, 0), :stop), edit host.hand, host.kitchen)
  expect not host.hand.is_pouring()
  if host.hand.drag is some(:bead(_)) { return }
  for step in [xy(0.0, 0.0), xy(-3.0, 4.0)] {
    host.hand.drag_to(wandered + step)
    host.run(120)
    expect (host.kitchen.red.pose().mouth - (mouth + step)).length() < 0.1
  }
}

// Returns how far below the mouth the press is.
fn grab_red(edit host: Host) -> F64 {
  place = host.kitchen.red.pose()
  point = place.to_room(xy(0.0, -10.0))
  expect host.hand.press(host.kitchen, point, 0.0)
  place.mouth.y - point.y
}

fn start(edit host: Host, into: Shape, ticks: Int) {
  if into == :jar { host.hand.start_pouring(host.kitchen) } else { host.start_filling() }
  host.run(ticks)
}

test "Pour and Fill the cup take over from each other, without a trail of spills" {
  height = each(30.0, 60.0, 90.0)
  var host = Host()
  host.lift_to(height)
  host.hand.start_pouring(host.kitchen)
  host.run(600)
  host.fill_to(600)
  host.hand.start_pouring(host.kitchen)
  host.run(360)
  expect host.kitchen.red.lip().y.is_near(height, 0.1)
  host.run(1200)
  expect host.kitchen.red.units() == 0 and 600 < host.kitchen.cup.units() < 800
  expect host.kitchen.tally().spilled < 30
}

test "filling needs a feast, and stops when that ends" {
  var host = Host {}
  host.start_filling()
  expect host == Host {}

  host.kitchen.call_guests()
  for _ in 0..3 {
    host.fill_to(2300)
    host.serve()
  }

  host.run(240)
  host.start_filling()
  expect host.hand.grip is none and host.kitchen.is_home(:red) and host.kitchen.red.units() > 900
  expect host.kitchen.cup.units() > 0 and not host.kitchen.can_serve()
}

// The remarks at a feast with this many pours before each guest, and `pause` ticks between steps.
fn remarks_after(pours: [Int], stop_at: Int, pause: Int) -> List<Text> {
  var host = Host()
  host.lift_to(120.0)
  for count in pours {
    for _ in 0..count {
      host.pour_across()
      host.run(pause)
    }

    host.fill_to(stop_at)
    host.hand.put_down()
    host.run(60)
    expect 1250 <= host.kitchen.cup.units() <= 1400
    host.serve()
    host.run(pause)
  }

  feast = host.kitchen.feast else panic("there should be a feast")
  Guest.all.map(guest => "{feast.remark_of(guest)?.words else "-"}")
}

test "1, 1, 2, 3 and 5 pours from 120 cm please all five, and one each doesn't please the king" {
  set_time_limit(120s)
  (stop_at, pause) = (each(1160, 1240), each(0, 240))
  expect remarks_after([1, 1, 2, 3, 5], stop_at, pause).all(words => words == "Pleased")
  hurried = remarks_after([1, 1, 1, 1, 1], stop_at, pause)
  expect hurried[..3].all(words => words == "Pleased") and hurried[4] == "Too flat"
}

test "with the king first and the farmer last, 2, 1, 1, 1 and 1 pours please all five" {
  set_time_limit(120s)
  chooses = each(true, false)
  var host = Host()
  host.lift_to(120.0)
  for guest in reverse Guest.all {
    expect host.kitchen.outcome() is none
    if chooses { host.kitchen.choose(guest) }
    for _ in 0..if guest == :king { 2 } else { 1 } { host.pour_across() }
    host.fill_to(1200)
    host.hand.put_down()
    host.run(120)
    host.serve()
  }

  feast = host.kitchen.feast else panic("there should be a feast")
  heads = Guest.all.filter_map(guest => feast.cup_of(guest).map(head_on))
  in_order_served = if chooses { heads.reversed() } else { heads }
  for i, about in [59, 51, 47, 42, 34] { expect about - 1 <= in_order_served[i] <= about + 1 }
  expect feast.remark_of(:king) == if chooses { :pleased } else { :too_flat }
  expect feast.outcome()?.pleased == if chooses { 5 } else { 4 }
}
