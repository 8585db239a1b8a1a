// A piece of chocolate in the air. The stream is a chain of these, one for each tick of pouring.
import ./contents { Portion }
import ./luck { Purpose }
import ./space { Vector, gravity, tick, xy }
import ./vessel { Vessel }

// A thread is still joined to its neighbors, a bead has pinched off, and a clump is froth.
pub type Form = thread | bead | clump

// A thread that's a centimeter wide holds together for this many seconds.
const thread_life = 0.8

// The strongest sideways push of the air in the room, in cm/s².
const draft = 9.0

pub data Drop {
  portion: Portion,
  form: Form,
  position: Vector,
  velocity: Vector,

  // The tick at which it took to the air.
  born: Int,

  // The jar or the cup that it came from. A splash has none.
  source: Vessel? = none,

  // The number of the pour in which it left its jar. A splash has that of the drop that made it.
  pour: Int? = none,

  // The units a second that were pouring as it left.
  flow: F64 = 0.0,

  // How far a thread has got toward pinching off, from 0 to 1.
  pinch: F64 = 0.0,
}

pub fn Drop.units(self) -> Int { @portion.units() }

// The same flow passes every height, so a thread narrows as it speeds up. The 60 stands for the
// thickness of chocolate, which keeps a slow thread from bulging as water would.
pub fn Drop.width(self) -> F64 { 0.44 * (@flow / (@velocity.length() + 60.0)).sqrt() }

// Falls for a tick. `time` is in seconds, and sets which way the air is moving.
pub fn Drop.fall(edit self, time: F64) {
  claim @portion == old @portion and @pour == old @pour

  gust = draft * (2.3 * time + 0.02 * @position.y).sin() + 2.0 * draft * (13.0 * time).sin()
  @velocity += xy(gust, -gravity) * tick
  @position += @velocity * tick
  if @form == :thread { @tighten() }
}

// Surface tension pinches a thread off in a time that goes by its width to the power of 1.5.
fn Drop.tighten(edit self) {
  width = max(@width(), 0.01)
  @pinch = min(@pinch + tick / (thread_life * width * width.sqrt()), 1.0)
  if @pinch == 1.0 {
    @form = :bead
    @velocity += xy(
      2.5 * Purpose.bead_kick_x.scatter(@born),
      12.0 * Purpose.bead_kick_y.scatter(@born),
    )
  }
}

// Whether this is the next link of the same thread as `ahead`, which left the lip before it.
pub fn Drop.follows(self, ahead: Drop) -> Bool {
  @born == ahead.born + 1
    and @source == ahead.source
    and @form == :thread
    and ahead.form == :thread
    and (@position - ahead.position).length() < 6.0
}

// How far sideways chocolate travels, if it leaves with `velocity` and drops by `fall`.
pub fn reach(velocity: Vector, fall: F64) -> F64 {
  final_speed = (velocity.y * velocity.y + 2.0 * gravity * max(fall, 0.0)).sqrt()
  velocity.x * (velocity.y + final_speed) / gravity
}
