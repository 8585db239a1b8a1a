// A person who does things at random, for tests to draw sequences from.
import ./glaze { Glaze }
import ./hand { Hand }
import ./kitchen { Kitchen }
import ./space { xy }

pub type Across = Int where -70 <= it <= 70
pub type Up = Int where -10 <= it <= 150
pub type Step = Int where -5 <= it <= 5

// How long the person waits after a move.
pub type Ticks = Int where 0 <= it <= 200

// All that the pointer, the keys and the buttons can do with a hand.
pub type Move =
  | grab(Glaze)
  | grab_bead
  | drag(Across, Up)
  | release
  | tip(Step)
  | nudge(Step, Step)
  | lift(Up)
  | pour
  | fill
  | stop
  | put_down

pub fn make(move: Move, edit hand: Hand, kitchen: Kitchen) {
  match move {
    :grab(glaze) => _ = hand.press(kitchen, kitchen.jar(glaze).pose().to_room(xy(0.0, -10.0)), 3.0)
    :grab_bead => if hand.bead(kitchen) is some(bead) { _ = hand.press(kitchen, bead, 3.0) }
    :drag(x, y) => hand.drag_to(xy(F64(x), F64(y)))
    :release => hand.release()
    :tip(steps) => hand.tip_by(0.4 * F64(steps))
    :nudge(x, y) => hand.nudge(kitchen, xy(2.0 * F64(x), 5.0 * F64(y)))
    :lift(height) => hand.lift_to(kitchen, F64(height))
    :pour => hand.start_pouring(kitchen)
    :fill => hand.start_filling(kitchen)
    :stop => hand.stop_pouring()
    :put_down => hand.put_down()
  }
}

pub fn perform(moves: [(Move, Ticks)], edit hand: Hand, edit kitchen: Kitchen) {
  for (move, ticks) in moves {
    make(move, edit hand, kitchen)
    for _ in 0..ticks { _ = kitchen.step(hand.step(kitchen)) }
  }
}
