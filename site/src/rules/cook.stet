// The cook, who shows how it's done: back and forth, from higher each time.
import ./glaze { Glaze }
import ./hand { Hand }
import ./kitchen { Kitchen }
import ./space { approach, tick }

// Each pour begins low, where it's easy to aim, and is drawn up to the next of these heights.
const starting_height = 42.0
const heights = [60.0, 90.0, 120.0, 120.0, 120.0]
const raising_speed = 32.0

// She stops for this many seconds after each pour, to look at the head.
const pause = 1.3

pub type Cook { pours_begun: Size = 0, seconds_to_wait: F64 = 0.0 }

pub fn Cook.new() -> Cook { Cook {} }

// Works the hand for a tick, and returns false once she has finished.
pub fn Cook.step(edit self, edit hand: Hand, kitchen: Kitchen) -> Bool {
  if hand.is_pouring() and @pours_begun > 0 {
    goal = heights[@pours_begun - 1]
    hand.lift_to(kitchen, approach(hand.height(), goal, raising_speed * tick))
    return true
  }

  hand.put_down()
  if not Glaze.all.all(glaze => kitchen.is_home(glaze)) { return true }
  if @pours_begun == heights.size or not kitchen.has_chocolate() { return false }

  @seconds_to_wait -= tick
  if @seconds_to_wait <= 0.0 {
    hand.lift_to(kitchen, starting_height)
    hand.start_pouring(kitchen)
    @pours_begun += 1
    @seconds_to_wait = pause
  }

  true
}
