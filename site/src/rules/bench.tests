// The rig for any test of the rules that has a hand in it. It runs them as the page does.
import ./hand { Hand }
import ./hint { Hint, hint_for }
import ./journal { Journal }
import ./kitchen { Kitchen, Report }
import ./person { Move, Ticks }
import ./space { Vector, ticks_per_second, xy }

pub data Bench { hand: Hand, kitchen: Kitchen, journal: Journal }

// This is a fresh page, on which the guests haven't been called.
pub fn Bench.new() -> Bench {
  Bench { hand: Hand(), kitchen: Kitchen(), journal: Journal() }
}

pub fn Bench.at_feast() -> Bench {
  var bench = Bench()
  bench.kitchen.call_guests()
  bench
}

pub fn Bench.step(edit self) -> Report {
  report = @kitchen.step(@hand.step(@kitchen))
  @journal.record(@kitchen, report)
  report
}

pub fn Bench.run_ticks(edit self, ticks: Int) {
  for _ in 0..ticks { _ = @step() }
}

pub fn Bench.run_seconds(edit self, seconds: Int) { @run_ticks(seconds * ticks_per_second) }

pub fn Bench.hint(self) -> Hint { hint_for(@kitchen, @hand) }

// These take no time.

pub fn Bench.press(edit self, point: Vector) -> Bool { @hand.press(@kitchen, point, 3.0) }

pub fn Bench.lift_to(edit self, height: F64) { @hand.lift_to(@kitchen, height) }

pub fn Bench.nudge(edit self, x: F64, y: F64) { @hand.nudge(@kitchen, xy(x, y)) }

pub fn Bench.start_pouring(edit self) { @hand.start_pouring(@kitchen) }

pub fn Bench.start_filling(edit self) { @hand.start_filling(@kitchen) }

// The bench's clock keeps time with the kitchen's ticks.
pub fn Bench.serve(edit self) {
  @kitchen.serve(MonotonicTime.distant_past() + 1s * @kitchen.ticks / ticks_per_second)
}

pub fn Bench.make(edit self, move: Move) {
  match move {
    :grab(glaze) => _ = @press(@kitchen.jar(glaze).pose().to_room(xy(0.0, -10.0)))
    :grab_bead => if @hand.bead(@kitchen) is some(bead) { _ = @press(bead) }
    :drag(x, y) => @hand.drag_to(xy(F64(x), F64(y)))
    :release => @hand.release()
    :tip(steps) => @hand.tip_by(0.4 * F64(steps))
    :nudge(x, y) => @nudge(2.0 * F64(x), 5.0 * F64(y))
    :lift(height) => @lift_to(F64(height))
    :pour => @start_pouring()
    :fill => @start_filling()
    :stop => @hand.stop_pouring()
    :put_down => @hand.put_down()
  }
}

// These let time pass.

pub fn Bench.perform(edit self, moves: [(Move, Ticks)]) {
  for (move, ticks) in moves {
    @make(move)
    @run_ticks(ticks)
  }
}

pub fn Bench.pour_across(edit self) {
  @start_pouring()
  while @hand.is_pouring() { _ = @step() }
}

// Fills the cup until it shows `units` or the jar is empty, and leaves the stream running.
pub fn Bench.fill_to(edit self, units: Int) {
  @start_filling()
  while @hand.is_filling() and @kitchen.cup().units() < units { _ = @step() }
}
