// What a person can do, for tests to draw random sequences from. bench.tests makes the moves.
import ./glaze { Glaze }

pub type Across = Int where -70 <= it <= 70
pub type Up = Int where -10 <= it <= 150
pub type Step = Int where -5 <= it <= 5

// How long the person waits after a move.
pub type Ticks = Int where 0 <= it <= 200

// All that the pointer, the keys and the buttons can do with a hand.
pub type Move =
  | grab(Glaze)
  | grab_bead
  | drag(Across, Up)
  | release
  | tip(Step)
  | nudge(Step, Step)
  | lift(Up)
  | pour
  | fill
  | stop
  | put_down
