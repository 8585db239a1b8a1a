// What the person is doing with the jars.
import ./glaze { Glaze }
import ./grip { Grip, bead_of }
import ./kitchen { Kitchen }
import ./pose { Pose }
import ./space { Vector }

// What the pointer has hold of. Each has the offset from the pointer, so that nothing jumps to it.
pub type Drag = jar(Vector) | bead(Vector)

// What a press would take hold of.
pub type Target = jar(Glaze) | bead

// A jar stays in the air when the pointer lets go of it, so there can be a grip with no drag.
pub type Hand { pub readonly grip: Grip? = none, pub readonly drag: Drag? = none }

pub fn Hand.new() -> Hand { Hand {} }

// Where the bead is, if the held jar is high enough for it to hang free.
pub fn Hand.bead(self, kitchen: Kitchen) -> Vector? {
  held = try @grip
  bead = bead_of(kitchen.jar(held.glaze).pose())
  if bead.y > 0.0 { bead } else { none }
}

// `slack` is how many centimeters a press may miss the bead by.
pub fn Hand.target_at(self, kitchen: Kitchen, point: Vector, slack: F64) -> Target? {
  if @bead(kitchen) is some(bead) and (bead - point).length() <= slack { return :bead }
  front = @grip?.glaze else :red
  for glaze in [front, front.other()] {
    if kitchen.jar(glaze).pose().covers(point, margin: 1.5) { return :jar(glaze) }
  }

  none
}

// Takes hold of whatever is at `point`, and returns false if nothing is.
pub fn Hand.press(edit self, kitchen: Kitchen, point: Vector, slack: F64) -> Bool {
  target = @target_at(kitchen, point, slack) else return false
  glaze = match target {
    :jar(glaze) => glaze
    :bead => @grip?.glaze else return false
  }

  place = kitchen.jar(glaze).pose()
  is_held = @grip?.glaze == glaze
  @grip = Grip { glaze, pose: Pose { ..place, tilt: if is_held { place.tilt } else { 0.0 } } }
  @drag = if target is :bead { :bead(bead_of(place) - point) } else { :jar(place.mouth - point) }
  true
}

pub fn Hand.drag_to(edit self, point: Vector) {
  drag = @drag else return
  if edit @grip is some(held) {
    match drag {
      :jar(offset) => held.move_to(point + offset)
      :bead(offset) => held.swing_bead_to(point + offset)
    }
  }
}

pub fn Hand.release(edit self) {
  @drag = none
  if @grip is some(held) and held.is_grounded() { @put_down() }
}

pub fn Hand.put_down(edit self) {
  @grip = none
  @drag = none
}

// Tips the held jar toward the other one by `angle`, or back as far as upright if that's negative.
pub fn Hand.tip_by(edit self, angle: F64) {
  if edit @grip is some(held) {
    tilt = held.pose.tilt
    side = if tilt == 0.0 { held.pouring_side() } else { tilt.sign() }
    held.tip_to(side * max(tilt.abs() + angle, 0.0))
  }
}
