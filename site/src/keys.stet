// The keyboard. A key that's held repeats, and the jar glides between the steps.
import widgets/shortcuts { Command }
import ./rules/guest { Guest }
import ./rules/space { xy }
import ./session

pub type Move =
  | pour
  | up
  | down
  | left
  | right
  | tip
  | untip
  | put_down
  | fill
  | serve
  | choose(Guest)

pub const commands: List<Command<Move>> = [
  Command { id: :pour, label: "Pour, or stop", keys: "space" },
  Command { id: :put_down, label: "Put the jar down", keys: "escape" },
  Command { id: :up, label: "Lift it", keys: "up" },
  Command { id: :down, label: "Lower it", keys: "down" },
  Command { id: :left, label: "Move it left, or take the jar on the left", keys: "left" },
  Command { id: :right, label: "Move it right, or take the jar on the right", keys: "right" },
  Command { id: :tip, label: "Tip it further", keys: "t" },
  Command { id: :untip, label: "Tip it back", keys: "r" },
  Command { id: :fill, label: "Fill the cup, or stop", keys: "f" },
  Command { id: :serve, label: "Serve the cup", keys: "s" },
  Command { id: :choose(:farmer), label: "Choose the farmer", keys: "1" },
  Command { id: :choose(:weaver), label: "Choose the weaver", keys: "2" },
  Command { id: :choose(:scribe), label: "Choose the scribe", keys: "3" },
  Command { id: :choose(:priest), label: "Choose the priest", keys: "4" },
  Command { id: :choose(:king), label: "Choose the king", keys: "5" },
]

const lift_step = 5.0
const side_step = 2.0
const tilt_step = 0.03

var listener = shortcuts.Listener()

pub fn press(event: KeyEvent) {
  move = @listener.press(event, commands) else return
  if move is :fill | :serve | :choose(_) and not session.kitchen.has_cup() { return }

  // This takes the focus off whichever button was last clicked, or Space would press it again.
  Window.focus("jars")
  match move {
    :pour => if not event.repeat { session.toggle_pouring() }
    :up => session.nudge(xy(0.0, lift_step))
    :down => session.nudge(xy(0.0, -lift_step))
    :left => session.nudge(xy(-side_step, 0.0))
    :right => session.nudge(xy(side_step, 0.0))
    :tip => session.tip_by(tilt_step)
    :untip => session.tip_by(-tilt_step)
    :put_down => session.put_down()
    :fill => if not event.repeat { session.toggle_filling() }
    :serve => if not event.repeat { session.serve() }
    :choose(guest) => if not event.repeat { session.choose(guest) }
  }
}

// Space presses a button that has the focus, and the arrows move a slider, as they do anywhere.
// A button that can be disabled needs this on itself, since a wrapper with a key handler would
// then be given its focus.
pub fn keep_for_button(event: KeyEvent) {
  if event.key == " " { event.stop_propagation() }
}

// A held Enter presses a button over and over, which would serve a drip to each guest.
pub fn press_button_once(event: KeyEvent) {
  keep_for_button(event)
  if event.repeat and event.key == "Enter" { event.prevent_default() }
}

pub fn keep_for_slider(event: KeyEvent) {
  if event.key.starts_with("Arrow") { event.stop_propagation() }
}
