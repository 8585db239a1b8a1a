// The page's state, and all the ways in which it changes.
import ./camera { Camera }
import ./rules/glaze { Glaze }
import ./rules/kitchen { Kitchen }
import ./rules/space { Vector, tick }

// A hidden tab gets no frames, so a longer gap than this many seconds counts as this many.
const longest_frame = 0.1

pub var kitchen = Kitchen()
pub var camera = Camera { width: 1.0, height: 1.0, scale: 1.0 }

// The time that has passed, but that doesn't yet add up to a tick.
var spare_seconds = 0.0

// Runs the ticks of one frame, on a stage of the given size in pixels.
pub fn advance(elapsed: F64, stage: Vector) {
  seconds = elapsed.clamp(0.0, longest_frame)
  @spare_seconds += seconds
  while @spare_seconds >= tick {
    @spare_seconds -= tick
    _ = @kitchen.step(none)
  }

  mouths = Glaze.all.map(glaze => @kitchen.jar(glaze).pose().mouth)
  @camera = @camera.toward(Camera.framing(stage.x, stage.y, mouths), seconds)
}
