// Which pour a drop belongs to. Pours are numbered from 1, and a drop is given its number as it
// leaves its jar.
import ./glaze { Glaze }
import ./grip { Grip }
import ./space { ticks_per_second }
import ./vessel { Vessel }

// A jar has paused once nothing has left it for more than this many ticks.
const longest_gap = 3 * ticks_per_second

pub type Handling = held | going_home | standing

// A jar's latest pour, and the last tick at which it ran.
data Latest { number: Int, last_tick: Int }

fn Latest.has_paused(self, now: Int) -> Bool { now - @last_tick > longest_gap }

pub type Numbering {
  newest: Int? = none,
  red: Latest? = none,
  blue: Latest? = none,

  // The last tick at which a jar was taken, moved, tipped or let go, and how that left it.
  moved_at: Int = 0,
  grip: Grip? = none,
}

pub fn Numbering.new() -> Numbering { Numbering {} }

pub fn Numbering.watch(edit self, grip: Grip?, now: Int) {
  if @grip is some(before) and grip is some(held) and held.is_near(before) { return }
  @moved_at = now
  @grip = grip
}

// Only the held jar can begin a pour. One that has been let go may still be finishing its own, and
// anything else that it slops is part of none. What overflows the cup counts toward the newest.
pub fn Numbering.of_liquid(edit self, vessel: Vessel, handling: Handling, now: Int) -> Int? {
  if vessel == :cup { return @newest }
  latest = if vessel == :red { @red } else { @blue }
  number = match handling {
    :held => @pour_to_continue(latest, now) else @begin_pour()
    :going_home | :standing => try pour_to_finish(latest, now)
  }

  running = Latest { number, last_tick: now }
  if vessel == :red { @red = running } else { @blue = running }
  number
}

// The held jar stays on its pour unless the other has poured since, or it has paused and been moved
// or tipped meanwhile.
fn Numbering.pour_to_continue(self, latest: Latest?, now: Int) -> Int? {
  own = try latest
  has_other_poured = own.number != @newest
  was_moved = @moved_at > own.last_tick
  if has_other_poured or (own.has_paused(now) and was_moved) { none } else { own.number }
}

// A jar that has been let go stays on its pour until it pauses.
fn pour_to_finish(latest: Latest?, now: Int) -> Int? {
  own = try latest
  if own.has_paused(now) { none } else { own.number }
}

fn Numbering.begin_pour(edit self) -> Int {
  number = (@newest else 0) + 1
  @newest = number
  number
}

// A head that slumps off a standing jar counts toward the newest pour.
pub fn Numbering.of_froth(edit self, vessel: Vessel, handling: Handling, now: Int) -> Int? {
  if handling == :standing { @newest } else { @of_liquid(vessel, handling, now) }
}

test "a jar that's let go finishes its own pour, and starts no other" {
  var numbering = Numbering()
  expect numbering.of_liquid(:red, :going_home, 0) is none
  expect numbering.of_liquid(:red, :held, 10) == 1 and numbering.of_liquid(:blue, :held, 11) == 2
  expect numbering.of_liquid(:red, :going_home, 12) == 1
  expect numbering.of_froth(:red, :going_home, 13) == 1
  expect numbering.of_liquid(:red, :standing, 14) == 1
  expect numbering.of_liquid(:blue, :held, 15) == 2
  expect numbering.of_liquid(:red, :going_home, 400) is none
}

test "a jar that's taken up again after the other has poured begins a new pour" {
  var numbering = Numbering()
  expect numbering.of_liquid(:red, :held, 0) == 1 and numbering.of_liquid(:blue, :held, 1) == 2
  expect numbering.of_liquid(:red, :held, 2) == 3
}

test "a standing jar's head counts toward the newest pour, however long ago that was" {
  var numbering = Numbering()
  expect numbering.of_froth(:red, :standing, 0) is none
  expect numbering.of_liquid(:red, :held, 0) == 1 and numbering.of_liquid(:blue, :held, 1) == 2
  expect numbering.of_froth(:red, :standing, 2) == 2
  expect numbering.of_froth(:red, :standing, 9000) == 2
}

test "the cup's overflow counts toward the newest pour, and doesn't keep that going" {
  var numbering = Numbering()
  expect numbering.of_liquid(:red, :held, 0) == 1 and numbering.of_liquid(:blue, :held, 1) == 2
  expect numbering.of_liquid(:cup, :standing, 300) == 2
  expect numbering.of_froth(:cup, :standing, 600) == 2
  numbering.watch(Grip { glaze: :blue, pose: Glaze.blue.home() }, 601)
  expect numbering.of_liquid(:blue, :held, 601) == 3
}
