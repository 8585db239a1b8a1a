// What the person is doing with the jars.
import ./glaze { Glaze }
import ./grip { Grip, bead_of, highest }
import ./kitchen { Kitchen }
import ./pose { Pose }
import ./space { Vector, approach, side_of, xy }
import ./steady { SteadyPour }

// The lowest that a jar is lifted for a steady pour, which is just clear of the other's rim.
pub const lowest_pour = 30.0

// What the pointer has hold of. Each has the offset from the pointer, so that nothing jumps to it.
pub type Drag = jar(Vector) | bead(Vector)

// What a press would take hold of.
pub type Target = jar(Glaze) | bead

// A jar stays in the air when the pointer lets go of it, so there can be a grip with no drag.
pub type Hand {
  pub readonly grip: Grip? = none,
  pub readonly drag: Drag? = none,
  steady_pour: SteadyPour? = none,

  // The height at which a jar was last left, to which the next is lifted.
  last_height: F64 = 60.0,
}
  // The bead takes over from a steady pour, so the two never tip the jar at once.
  claim @steady_pour is none or @drag is not some(:bead(_))

pub fn Hand.new() -> Hand { Hand {} }

// Where the bead is, if the held jar is high enough for it to hang free.
pub fn Hand.bead(self, kitchen: Kitchen) -> Vector? {
  held = try @grip
  bead = bead_of(kitchen.jar(held.glaze).pose())
  if bead.y > 0.0 { bead } else { none }
}

// `slack` is how many centimeters a press may miss the bead by.
pub fn Hand.target_at(self, kitchen: Kitchen, point: Vector, slack: F64) -> Target? {
  front = @grip?.glaze else :red
  is_near_bead = @bead(kitchen) is some(bead) and (bead - point).length() <= slack
  if is_near_bead and not kitchen.jar(front).pose().covers(point) { return :bead }
  for glaze in [front, front.other()] {
    if kitchen.jar(glaze).pose().covers(point, margin: 1.5) { return :jar(glaze) }
  }

  none
}

// Takes hold of whatever is at `point`, and returns false if nothing is.
pub fn Hand.press(edit self, kitchen: Kitchen, point: Vector, slack: F64) -> Bool {
  // Taking hold of the jar that's pouring steadily leaves it and its pour as they are.
  claim if old @is_pouring()
      and old @grip is some(held)
      and old @target_at(kitchen, point, slack) == :jar(held.glaze) {
    identical(self, Hand { ..old self, drag: @drag })
  }

  target = @target_at(kitchen, point, slack) else return false
  glaze = match target {
    :jar(glaze) => glaze
    :bead => @grip?.glaze else return false
  }

  place = kitchen.jar(glaze).pose()
  is_held = @grip?.glaze == glaze
  if target is :bead or not is_held { @steady_pour = none }
  if not @is_pouring() {
    @grip = Grip { glaze, pose: Pose { ..place, tilt: if is_held { place.tilt } else { 0.0 } } }
  }

  @drag = if target is :bead { :bead(bead_of(place) - point) } else { :jar(place.mouth - point) }
  true
}

pub fn Hand.drag_to(edit self, point: Vector) {
  // No drag ends a steady pour, or moves its jar sideways or tips it.
  claim identical(@steady_pour, old @steady_pour)
  claim if @is_pouring() and old @grip is some(was) {
    @grip is some(held)
      and held.glaze == was.glaze
      and identical((held.pose.mouth.x, held.pose.tilt), (was.pose.mouth.x, was.pose.tilt))
  }

  // While the cup fills, it doesn't change the height either.
  claim if @is_filling() { identical(self, Hand { ..old self, drag: @drag }) }

  drag = @drag else return
  if edit @grip is some(held) {
    // Where a steady pour keeps the jar from following, the pointer's hold slips instead. So the
    // jar doesn't jump to the pointer when the pour is stopped.
    match drag {
      :jar(_) if @steady_pour?.into == :cup => @drag = :jar(held.pose.mouth - point)
      :jar(offset) if @steady_pour?.into == :jar => {
        held.pose.mouth.y = (point.y + offset.y).clamp(lowest_pour, highest)
        @last_height = held.pose.mouth.y
        @drag = :jar(xy(held.pose.mouth.x - point.x, offset.y))
      }
      :jar(offset) => held.move_to(point + offset)
      :bead(offset) => held.swing_bead_to(point + offset)
    }
  }
}

pub fn Hand.release(edit self) {
  // Letting go leaves a steady pour running, at any height to which a drag can take it.
  claim if old @grip is some(held) and held.pose.mouth.y >= 30.0 {
    identical((@grip, @steady_pour), old (@grip, @steady_pour))
  }

  @drag = none
  held = @grip else return
  if held.is_grounded() { @put_down() } else { @last_height = @height() }
}

pub fn Hand.put_down(edit self) {
  @grip = none
  @drag = none
  @steady_pour = none
}

// Tips the held jar further by `angle`, or back as far as upright if that's negative.
pub fn Hand.tip_by(edit self, angle: F64) {
  @steady_pour = none
  if edit @grip is some(held) {
    side = held.tipping_side()
    held.tip_to(side * max(side * held.pose.tilt + angle, 0.0))
  }
}

// The height of the held jar's mouth, or else the height to which the next will be lifted. Filling
// the cup has a height of its own, and leaves this one alone.
pub fn Hand.height(self) -> F64 {
  if @grip is some(held) and not @is_filling() { return held.pose.mouth.y }
  max(@last_height, lowest_pour)
}

// The same, in the whole centimeters that Height shows.
pub fn Hand.shown_height(self) -> Int { @height().round().to_int_clamped() }

// Takes the held jar to a height, or the fuller one if none is held.
pub fn Hand.lift_to(edit self, kitchen: Kitchen, height: F64) {
  var held = @grip else Grip { glaze: kitchen.fuller_jar(), pose: kitchen.fuller_jar().home() }
  held.move_to(xy(held.pose.mouth.x, height))
  @last_height = held.pose.mouth.y
  if not @is_filling() { @grip = held }
}

// Moves the held jar a step, which if it's sideways takes the aim away from a steady pour. If none
// is held, a step sideways takes the jar on that side, and a step upward takes the fuller one.
pub fn Hand.nudge(edit self, kitchen: Kitchen, step: Vector) {
  if @grip is none and step.x != 0.0 {
    glaze: Glaze = if step.x < 0.0 { :red } else { :blue }
    @grip = Grip { glaze, pose: Pose { mouth: xy(glaze.home_x, lowest_pour) } }
    return
  }

  if @is_filling() and step.x == 0.0 {
    @lift_to(kitchen, @height() + step.y)
    return
  }

  if @grip is none and step.y > 0.0 { @lift_to(kitchen, pose.height) }
  if step.x != 0.0 { @steady_pour = none }
  if edit @grip is some(held) { held.move_to(held.pose.mouth + step) }
  if @drag is none { @release() }
}

pub fn Hand.is_pouring(self) -> Bool { @steady_pour is not none }

pub fn Hand.is_pouring_across(self) -> Bool { @steady_pour?.into == :jar }

pub fn Hand.is_filling(self) -> Bool { @steady_pour?.into == :cup }

// The jar that Pour or Fill the cup would use: the held one unless it's empty, or else the fuller.
pub fn Hand.jar_to_pour(self, kitchen: Kitchen) -> Glaze {
  if @grip is some(held) and kitchen.jar(held.glaze).units() > 0 { return held.glaze }
  kitchen.fuller_jar()
}

pub fn Hand.start_pouring(edit self, kitchen: Kitchen) {
  if not kitchen.has_chocolate() { return }
  if @grip is some(held) and held.glaze != @jar_to_pour(kitchen) { @put_down() }
  if @drag is some(:bead(_)) { @drag = none }
  height = max(@height(), lowest_pour)
  if @is_filling() { @stop_pouring() }
  @lift_to(kitchen, height)
  @steady_pour = @grip.map(held => SteadyPour { into: :jar, side: held.pouring_side() })
}

// A jar fills the cup from its own side, since on the far side the other jar would be in its way.
pub fn Hand.start_filling(edit self, kitchen: Kitchen) {
  // The hints go by this jar.
  claim if kitchen.can_fill() and not old @is_filling() {
    @grip?.glaze == old @jar_to_pour(kitchen)
  }

  if @is_filling() or not kitchen.can_fill() { return }
  @stop_pouring()
  @start_pouring(kitchen)
  @steady_pour = @grip.map(held => SteadyPour { into: :cup, side: side_of(-held.glaze.home_x) })
}

pub fn Hand.stop_pouring(edit self) {
  @steady_pour = none
  if edit @grip is some(held) { held.tip_to(0.0) }
}

// Moves on by a tick, and returns the grip for the kitchen to follow.
pub fn Hand.step(edit self, kitchen: Kitchen) -> Grip? {
  if @is_filling() and kitchen.waiting() is none { @put_down() }
  glaze = (try @grip).glaze
  jar = kitchen.jar(glaze)

  // An empty jar waits for the last of its stream to land, since its way home may cross that.
  if @is_pouring() and jar.units() == 0 and kitchen.drops.all(drop => drop.source != glaze.vessel) {
    if @drag is none { @put_down() } else { @stop_pouring() }
  }

  if @drag is not none and not @is_pouring() { return @grip }

  // A jar that's sent somewhere doesn't leave the floor or pour until the other is back in its
  // place.
  if not kitchen.is_home(glaze.other()) {
    return if kitchen.is_home(glaze) { none } else { @grip.map(held => paced(held, jar.pose())) }
  }

  if edit @steady_pour is some(pour) and edit @grip is some(held) { pour.steer(edit held, jar) }

  @grip.map(held => paced(held, jar.pose()))
}

// A steady pour carries its jar in just the same way whether or not that's being dragged.
pub proof fn steers_alike_under_a_drag(hand: Hand, kitchen: Kitchen) {
  require hand.is_pouring(), hand.grip is some(held) and kitchen.jar(held.glaze).units() > 0
  claim identical(after_tick(hand, kitchen), after_tick(Hand { ..hand, drag: none }, kitchen))
}

// The grip that the kitchen is given, and all of the hand but its drag.
spec fn after_tick(hand: Hand, kitchen: Kitchen) -> (Grip?, Hand) {
  var trial = hand
  given = trial.step(kitchen)
  (given, Hand { ..trial, drag: none })
}

// A jar that's sent somewhere goes at an arm's pace, by heading for a point a little way ahead.
fn paced(goal: Grip, now: Pose) -> Grip {
  x = approach(now.mouth.x, goal.pose.mouth.x, 7.0)
  y = approach(now.mouth.y, goal.pose.mouth.y, 14.0)
  Grip { ..goal, pose: Pose { mouth: xy(x, y), tilt: approach(now.tilt, goal.pose.tilt, 0.5) } }
}
