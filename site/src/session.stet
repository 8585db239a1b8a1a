// The page's state, and all the ways in which it changes.
import storage
import ./camera { Camera }
import ./paint/guests
import ./paint/tremor { Tremors }
import ./rules/cook { Cook }
import ./rules/glaze { Glaze }
import ./rules/guest { Guest }
import ./rules/hand { Hand, Target }
import ./rules/hint { Hint, hint_for }
import ./rules/journal { Journal }
import ./rules/kitchen { Kitchen }
import ./rules/outcome { Best }
import ./rules/space { Vector, tick }
import ./sound

// A hidden tab gets no frames, so a longer gap than this many seconds counts as this many.
const longest_frame = 0.1

// A press this many pixels from the middle of the bead still takes hold of it.
const bead_slack = 26.0

// The view and a dragged jar follow each other, and have settled after this many turns each.
const settling_rounds = 20

pub var kitchen = Kitchen()
pub var hand = Hand()
pub var cook: Cook? = none
pub var journal = Journal()
pub var tremors = Tremors {}
pub var camera = Camera.framing(1.0, 1.0, [Glaze.red.home().mouth])

pub live hint: Hint = if @cook is none { hint_for(@kitchen, @hand) } else { :watch }
pub live has_chocolate = @kitchen.has_chocolate()
pub live can_toggle_filling = @hand.is_filling() or @kitchen.can_fill()

live best = storage.slot("best feast", Best())
pub live best_feast = @best.value.feast

// The pointer that's dragging, and where it is on the stage. It's kept in pixels because the
// camera moves under it.
data Pointer { id: Int, pixel: Vector }

var pointer: Pointer? = none

// The time that has passed, but that doesn't yet add up to a tick.
var spare_seconds = 0.0

// Runs the ticks of one frame, on a stage of the given size in pixels.
pub fn advance(elapsed: F64, stage: Vector) {
  seconds = elapsed.clamp(0.0, longest_frame)
  if @pointer is some(pointer) { drag_to(pointer.pixel) }
  @spare_seconds += seconds
  while @spare_seconds >= tick {
    @spare_seconds -= tick
    saving_result(() => step())
  }

  mouths = Glaze.all.map(glaze => @kitchen.jar(glaze).pose().mouth)
  @camera = @camera.toward(Camera.framing(stage.x, stage.y, mouths), seconds)
}

fn step() {
  if edit @cook is some(cook) and not cook.step(edit @hand, @kitchen) { @cook = none }
  report = @kitchen.step(@hand.step(@kitchen))
  @journal.record(@kitchen, report)
  @tremors.step(@kitchen, report)
  sound.play(report, @kitchen)
}

// Makes a change that may end the feast, and if it does, offers the result as the best.
fn saving_result(change: fn()) {
  was_over = @kitchen.outcome() is not none
  change()
  if not was_over and @kitchen.outcome() is some(outcome) {
    @best.change(it => it.consider(outcome))
  }
}

pub fn target_at(pixel: Vector) -> Target? {
  @hand.target_at(@kitchen, @camera.to_room(pixel), bead_slack / @camera.scale)
}

// The guest that a press would choose. A jar or its bead in front of a picture comes first.
pub fn guest_at(pixel: Vector) -> Guest? {
  guest = try guests.guest_at(@camera.to_room(pixel))
  if (try @kitchen.feast).can_choose(guest) and target_at(pixel) is none { guest } else { none }
}

// Only one pointer drags at a time, and any others can only choose a guest.
pub fn press(id: Int, pixel: Vector) {
  if guest_at(pixel) is some(guest) { choose(guest) }
  if @pointer is some(other) and other.id != id { return }
  if @hand.press(@kitchen, @camera.to_room(pixel), bead_slack / @camera.scale) {
    @pointer = Pointer { id, pixel }
    @cook = none
  }
}

pub fn move(id: Int, pixel: Vector) {
  if @pointer?.id == id { @pointer = Pointer { id, pixel } }
}

pub fn release(id: Int) {
  last = @pointer else return
  if last.id != id { return }
  drag_to(last.pixel)
  @hand.release()
  @pointer = none
}

fn drag_to(pixel: Vector) {
  if not @hand.is_pouring() {
    @hand.drag_to(@camera.to_room(pixel))
    return
  }

  // Pour's jar moves at an arm's pace, and the view lags behind that. So this looks ahead to where
  // the two will settle, or a quick drag to the top would be let go before it got there.
  for _ in 0..settling_rounds {
    held = @hand.grip else return
    @hand.drag_to(Camera.framing(@camera.width, @camera.height, [held.pose.mouth]).to_room(pixel))
  }
}

// Whatever the person does with a jar, the cook steps aside.
fn take_over(change: fn()) {
  @cook = none
  change()
}

pub fn tip_by(angle: F64) { take_over(() => @hand.tip_by(angle)) }

pub fn lift_to(height: F64) { take_over(() => @hand.lift_to(@kitchen, height)) }

pub fn nudge(offset: Vector) { take_over(() => @hand.nudge(@kitchen, offset)) }

pub fn put_down() { take_over(() => @hand.put_down()) }

pub fn toggle_pouring() {
  take_over(() => {
    if @hand.is_pouring() { @hand.stop_pouring() } else { @hand.start_pouring(@kitchen) }
  })
}

pub fn call_guests() { saving_result(() => @kitchen.call_guests()) }

pub fn choose(guest: Guest) { @kitchen.choose(guest) }

pub fn toggle_filling() {
  if not @can_toggle_filling { return }
  take_over(() => {
    if @hand.is_filling() { @hand.put_down() } else { @hand.start_filling(@kitchen) }
  })
}

pub fn serve() { saving_result(() => @kitchen.serve(Clock.monotonic())) }

pub fn toggle_cook() {
  @hand.put_down()
  @cook = if @cook is none { Cook() } else { none }
}

pub fn start_over() {
  @kitchen = Kitchen()
  @hand = Hand()
  @cook = none
  @journal = Journal()
  @tremors = Tremors {}
}
