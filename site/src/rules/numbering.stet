// Which pour a drop belongs to. Pours are numbered from 1, and a drop is given its number as it
// leaves its jar.
import ./glaze { Glaze }
import ./grip { Grip }
import ./space { ticks_per_second }
import ./vessel { Vessel }

// After a pause of this many ticks, more from the same jar counts as another pour, unless it has
// been held still all that time.
const longest_pause = 3 * ticks_per_second

pub type Handling = held | going_home | standing

// A jar's latest pour, and the last tick at which it ran.
data Latest { number: Int, last_tick: Int }

pub type Numbering {
  newest: Int? = none,
  red: Latest? = none,
  blue: Latest? = none,

  // The last tick at which a jar was taken, moved, tipped or let go, and how that left it.
  moved_at: Int = 0,
  grip: Grip? = none,
}

pub fn Numbering.new() -> Numbering { Numbering {} }

pub fn Numbering.watch(edit self, grip: Grip?, now: Int) {
  if @grip is some(before) and grip is some(held) and held.is_near(before) { return }
  @moved_at = now
  @grip = grip
}

// Only the held jar can begin a pour. One that has been let go may still be finishing its own, and
// anything else that it slops is part of none. What overflows the cup counts toward the newest.
pub fn Numbering.of_liquid(edit self, vessel: Vessel, handling: Handling, now: Int) -> Int? {
  if vessel == :cup { return @newest }
  edit latest = if vessel == :red { @red } else { @blue }
  var number = if latest is some(own)
      and (now - own.last_tick <= longest_pause
        or (handling == :held and @moved_at <= own.last_tick)) {
    own.number
  } else {
    none
  }

  if handling == :held and (number is none or number != @newest) {
    @newest = (@newest else 0) + 1
    number = @newest
  }

  latest = Latest { number: try number, last_tick: now }
  number
}

// A head that slumps off a standing jar counts toward the newest pour.
pub fn Numbering.of_froth(edit self, vessel: Vessel, handling: Handling, now: Int) -> Int? {
  if handling == :standing { @newest } else { @of_liquid(vessel, handling, now) }
}

test "a jar that's let go finishes its own pour, and starts no other" {
  var numbering = Numbering()
  expect numbering.of_liquid(:red, :going_home, 0) is none
  expect numbering.of_liquid(:red, :held, 10) == 1 and numbering.of_liquid(:blue, :held, 11) == 2
  expect numbering.of_liquid(:red, :going_home, 12) == 1
  expect numbering.of_froth(:red, :going_home, 13) == 1
  expect numbering.of_liquid(:red, :standing, 14) == 1
  expect numbering.of_liquid(:blue, :held, 15) == 2
  expect numbering.of_liquid(:red, :going_home, 400) is none
}

test "a jar that's taken up again after the other has poured begins a new pour" {
  var numbering = Numbering()
  expect numbering.of_liquid(:red, :held, 0) == 1 and numbering.of_liquid(:blue, :held, 1) == 2
  expect numbering.of_liquid(:red, :held, 2) == 3
}

test "a standing jar's head counts toward the newest pour, however long ago that was" {
  var numbering = Numbering()
  expect numbering.of_froth(:red, :standing, 0) is none
  expect numbering.of_liquid(:red, :held, 0) == 1 and numbering.of_liquid(:blue, :held, 1) == 2
  expect numbering.of_froth(:red, :standing, 2) == 2
  expect numbering.of_froth(:red, :standing, 9000) == 2
}

test "the cup's overflow counts toward the newest pour, and doesn't keep that going" {
  var numbering = Numbering()
  expect numbering.of_liquid(:red, :held, 0) == 1 and numbering.of_liquid(:blue, :held, 1) == 2
  expect numbering.of_liquid(:cup, :standing, 300) == 2
  expect numbering.of_froth(:cup, :standing, 600) == 2
  numbering.watch(Grip { glaze: :blue, pose: Glaze.blue.home() }, 601)
  expect numbering.of_liquid(:blue, :held, 601) == 3
}
