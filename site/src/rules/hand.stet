// What the person is doing with the jars. What an input does depends on the hand's mode:
//
//                      By hand        Under Pour               Under Fill the cup
//   Drag the jar       moves it       sets only its height     does nothing
//   Height, ↑ and ↓    lift it        lift it                  set the next pour's height
//   ← and →            move it        take over, and move it   take over, and move it
//   Bead, wheel, T, R  tip it         take over, and tip it    take over, and tip it
//   The other jar      is taken       is taken, by hand        is taken, by hand
import ./glaze { Glaze }
import ./grip { Grip, bead_of, highest }
import ./jar { Jar }
import ./kitchen { Kitchen }
import ./pace
import ./pose { Pose }
import ./shape { Shape }
import ./space { Vector, xy }
import ./steady { SteadyPour }

// The lowest that a jar is lifted for a steady pour, which is just clear of the other's rim.
pub const lowest_pour = 30.0

// What the pointer has hold of. Each has the offset from the pointer, so that nothing jumps to it.
pub type Drag = jar(Vector) | bead(Vector)

// What a press would take hold of.
pub type Target = jar(Glaze) | bead

// Who aims and tips the held jar: the person, Pour or Fill the cup.
pub type Mode = by_hand | pouring(SteadyPour) | filling(SteadyPour)

// A jar stays in the air when the pointer lets go of it, so there can be a grip with no drag.
pub type Hand {
  pub readonly grip: Grip? = none,
  pub readonly drag: Drag? = none,
  pub readonly mode: Mode = :by_hand,

  // The height at which a jar was last left, to which the next is lifted.
  last_height: F64 = 60.0,
}
  // The bead takes over from a steady pour, so the two never tip the jar at once.
  claim @mode is :by_hand or @drag is not some(:bead(_))

pub fn Hand.new() -> Hand { Hand {} }

pub fn Hand.is_pouring(self) -> Bool { @mode is :pouring(_) }

pub fn Hand.is_filling(self) -> Bool { @mode is :filling(_) }

// Whether either Pour or Fill the cup has the jar.
pub fn Hand.is_steered(self) -> Bool { @mode is not :by_hand }

// Where the bead is, if the held jar is high enough for it to hang free.
pub fn Hand.bead(self, kitchen: Kitchen) -> Vector? {
  held = try @grip
  bead = bead_of(kitchen.jar(held.glaze).pose())
  if bead.y > 0.0 { bead } else { none }
}

// `slack` is how many centimeters a press may miss the bead by.
pub fn Hand.target_at(self, kitchen: Kitchen, point: Vector, slack: F64) -> Target? {
  front = @grip?.glaze else :red
  is_near_bead = @bead(kitchen) is some(bead) and (bead - point).length() <= slack
  if is_near_bead and not kitchen.jar(front).pose().covers(point) { return :bead }
  for glaze in [front, front.other()] {
    if kitchen.jar(glaze).pose().covers(point, margin: 1.5) { return :jar(glaze) }
  }

  none
}

// Takes hold of whatever is at `point`, and returns false if nothing is.
pub fn Hand.press(edit self, kitchen: Kitchen, point: Vector, slack: F64) -> Bool {
  // Taking hold of the jar that's pouring steadily leaves it and its pour as they are.
  claim if old @is_steered()
      and old @grip is some(held)
      and old @target_at(kitchen, point, slack) == :jar(held.glaze) {
    identical(self, Hand { ..old self, drag: @drag })
  }

  match @target_at(kitchen, point, slack) {
    some(:jar(glaze)) => @take_jar(glaze, kitchen.jar(glaze).pose(), point)
    some(:bead) => {
      glaze = @grip?.glaze else return false
      place = kitchen.jar(glaze).pose()
      @hold_by_hand(glaze, place)
      @drag = :bead(bead_of(place) - point)
    }
    none => return false
  }

  true
}

fn Hand.take_jar(edit self, glaze: Glaze, place: Pose, point: Vector) {
  match @mode {
    _ if @grip?.glaze != glaze => @hold_by_hand(glaze, Pose { ..place, tilt: 0.0 })
    :by_hand => @hold_by_hand(glaze, place)
    :pouring(_) | :filling(_) => {}
  }

  @drag = :jar(place.mouth - point)
}

fn Hand.hold_by_hand(edit self, glaze: Glaze, place: Pose) {
  @mode = :by_hand
  @grip = Grip { glaze, pose: place }
}

pub fn Hand.drag_to(edit self, point: Vector) {
  // No drag ends a steady pour, or moves its jar sideways or tips it.
  claim identical(@mode, old @mode)
  claim if @is_steered() and old @grip is some(was) {
    @grip is some(held)
      and held.glaze == was.glaze
      and identical((held.pose.mouth.x, held.pose.tilt), (was.pose.mouth.x, was.pose.tilt))
  }

  // While the cup fills, it doesn't change the height either.
  claim if @is_filling() { identical(self, Hand { ..old self, drag: @drag }) }

  drag = @drag else return
  if edit @grip is some(held) {
    // Where a steady pour keeps the jar from following, the pointer's hold slips instead. So the
    // jar doesn't jump to the pointer when the pour is stopped.
    match drag {
      :bead(offset) => held.swing_bead_to(point + offset)
      :jar(offset) => match @mode {
        :by_hand => held.move_to(point + offset)
        :pouring(_) => {
          held.pose.mouth.y = (point.y + offset.y).clamp(lowest_pour, highest)
          @last_height = held.pose.mouth.y
          @drag = :jar(xy(held.pose.mouth.x - point.x, offset.y))
        }
        :filling(_) => @drag = :jar(held.pose.mouth - point)
      }
    }
  }
}

pub fn Hand.release(edit self) {
  // Letting go leaves a steady pour running, at any height to which a drag can take it.
  claim if old @grip is some(held) and held.pose.mouth.y >= 30.0 {
    identical((@grip, @mode), old (@grip, @mode))
  }

  @drag = none
  held = @grip else return
  if held.is_grounded() { @put_down() } else { @last_height = @height() }
}

pub fn Hand.put_down(edit self) {
  @grip = none
  @drag = none
  @mode = :by_hand
}

// Tips the held jar further by `angle`, or back as far as upright if that's negative.
pub fn Hand.tip_by(edit self, angle: F64) {
  @mode = :by_hand
  if edit @grip is some(held) {
    side = held.tipping_side()
    held.tip_to(side * max(side * held.pose.tilt + angle, 0.0))
  }
}

// What Height is set to.
pub fn Hand.height(self) -> F64 {
  next_height = max(@last_height, lowest_pour)
  match @mode {
    :by_hand | :pouring(_) => @grip?.pose.mouth.y else next_height
    :filling(_) => next_height
  }
}

// The same, in the whole centimeters that Height shows.
pub fn Hand.shown_height(self) -> Int { @height().round().to_int_clamped() }

// Sets Height.
pub fn Hand.lift_to(edit self, kitchen: Kitchen, height: F64) {
  match @mode {
    :by_hand | :pouring(_) => _ = @lift_jar(kitchen, height)
    :filling(_) => @last_height = height.clamp(lowest_pour, highest)
  }
}

// Takes the held jar to a height, or the fuller one if none is held, and returns the new grip.
fn Hand.lift_jar(edit self, kitchen: Kitchen, height: F64) -> Grip {
  var held = @grip else Grip { glaze: kitchen.fuller_jar(), pose: kitchen.fuller_jar().home() }
  held.move_to(xy(held.pose.mouth.x, height))
  @last_height = held.pose.mouth.y
  @grip = held
  held
}

// A step of the arrow keys. If no jar is held, a step sideways takes the one on that side, and a
// step upward takes the fuller one.
pub fn Hand.nudge(edit self, kitchen: Kitchen, step: Vector) {
  if @grip is none and step.x != 0.0 {
    glaze: Glaze = if step.x < 0.0 { :red } else { :blue }
    @hold_by_hand(glaze, Pose { mouth: xy(glaze.home_x, lowest_pour) })
    return
  }

  if @grip is none and step.y > 0.0 { @lift_to(kitchen, Shape.jar.height) }
  match @mode {
    :pouring(_) | :filling(_) if step.x != 0.0 => {
      @mode = :by_hand
      @move_by(step)
    }
    :by_hand | :pouring(_) => @move_by(step)
    :filling(_) => @lift_to(kitchen, @height() + step.y)
  }
}

fn Hand.move_by(edit self, step: Vector) {
  if edit @grip is some(held) { held.move_to(held.pose.mouth + step) }
  if @drag is none { @release() }
}

// The jar that Pour or Fill the cup would use: the held one unless it's empty, or else the fuller.
pub fn Hand.jar_to_pour(self, kitchen: Kitchen) -> Glaze {
  if @grip is some(held) and kitchen.jar(held.glaze).units() > 0 { return held.glaze }
  kitchen.fuller_jar()
}

pub fn Hand.start_pouring(edit self, kitchen: Kitchen) {
  if not kitchen.has_chocolate() { return }
  if @is_filling() { @right_jar() }
  held = @lift_jar_to_pour(kitchen)
  @mode = :pouring(SteadyPour.across(held))
}

pub fn Hand.start_filling(edit self, kitchen: Kitchen) {
  // The hints go by this jar.
  claim if kitchen.can_fill() and not old @is_filling() {
    @grip?.glaze == old @jar_to_pour(kitchen)
  }

  if @is_filling() or not kitchen.can_fill() { return }
  @right_jar()
  held = @lift_jar_to_pour(kitchen)
  @mode = :filling(SteadyPour.into_cup(held.glaze))
}

// Both steady pours begin with their jar on its way to Height, and the bead let go.
fn Hand.lift_jar_to_pour(edit self, kitchen: Kitchen) -> Grip {
  if @grip is some(held) and held.glaze != @jar_to_pour(kitchen) { @put_down() }
  if @drag is some(:bead(_)) { @drag = none }
  @lift_jar(kitchen, max(@height(), lowest_pour))
}

// Ends either steady pour, and keeps the jar in the air.
pub fn Hand.stop_pouring(edit self) {
  @mode = :by_hand
  @right_jar()
}

fn Hand.right_jar(edit self) {
  if edit @grip is some(held) { held.tip_to(0.0) }
}

// Moves on by a tick, and returns the grip for the kitchen to follow.
pub fn Hand.step(edit self, kitchen: Kitchen) -> Grip? {
  @finish_if_due(kitchen)
  glaze = (try @grip).glaze
  jar = kitchen.jar(glaze)

  // A jar that's dragged by hand keeps up with the pointer.
  if @mode is :by_hand and @drag is not none { return @grip }

  // A jar that's sent somewhere doesn't leave the floor or pour until the other is back in its
  // place.
  if kitchen.is_home(glaze.other()) { @steer(jar) } else if kitchen.is_home(glaze) { return none }

  @grip.map(held => Grip { ..held, pose: pace.way_to(jar, held.pose) })
}

fn Hand.finish_if_due(edit self, kitchen: Kitchen) {
  match @mode {
    :by_hand => {}
    :filling(_) if kitchen.waiting() is none => @put_down()
    :pouring(_) | :filling(_) => if @has_run_dry(kitchen) {
      if @drag is none { @put_down() } else { @stop_pouring() }
    }
  }
}

// An empty jar waits for the last of its stream to land, since its way home may cross that.
fn Hand.has_run_dry(self, kitchen: Kitchen) -> Bool {
  glaze = @grip?.glaze else return false
  kitchen.jar(glaze).units() == 0 and kitchen.drops.all(drop => drop.source != glaze.vessel)
}

fn Hand.steer(edit self, jar: Jar) {
  if edit @grip is some(held) {
    match edit @mode {
      :by_hand => {}
      :pouring(pour) => pour.steer_across(edit held, jar)
      :filling(pour) => pour.steer_into_cup(edit held, jar)
    }
  }
}

// A steady pour carries its jar in just the same way whether or not that's being dragged.
pub proof fn steers_alike_under_a_drag(hand: Hand, kitchen: Kitchen) {
  require hand.is_steered(), hand.grip is some(held) and kitchen.jar(held.glaze).units() > 0
  claim identical(after_tick(hand, kitchen), after_tick(Hand { ..hand, drag: none }, kitchen))
}

// The grip that the kitchen is given, and all of the hand but its drag.
spec fn after_tick(hand: Hand, kitchen: Kitchen) -> (Grip?, Hand) {
  var trial = hand
  given = trial.step(kitchen)
  (given, Hand { ..trial, drag: none })
}
