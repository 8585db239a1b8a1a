// What's in one jar, in whole units of chocolate, and how liquid and froth turn into each other.

// Chocolate that lands no faster than this, in centimeters a second, slips in and traps no air.
pub const gentle_landing_speed = 140

// Anything less than this is only a film on the bottom of the jar, with nothing to plunge into.
pub const smallest_pool = 200

// It takes this much trapped air to turn a unit of liquid into a unit of froth.
pub const air_per_unit = 1800

// A unit of froth lasts for this many ticks on average, which is 50 seconds.
const froth_lifetime = 6000

// A thin head drains as fast as one of this many units, so that the last bubbles don't linger.
const slowest_drain = 100

// An amount of chocolate, as it leaves a jar or arrives in one.
pub data Portion { liquid: Size = 0, froth: Size = 0 }

pub fn Portion.units(self) -> Int { @liquid + @froth }

// `air` and `seepage` are progress toward the next whole unit, and aren't chocolate themselves.
pub type Contents {
  pub readonly liquid: Size,
  pub readonly froth: Size = 0,
  pub readonly air: Int = 0,
  pub readonly seepage: Int = 0,
}
  claim 0 <= @air < air_per_unit
  claim 0 <= @seepage < froth_lifetime

pub fn Contents.new(liquid: Size, froth: Size = 0) -> Contents { Contents { liquid, froth } }

pub fn Contents.units(self) -> Int { @liquid + @froth }

pub fn Contents.portion(self) -> Portion { Portion { liquid: @liquid, froth: @froth } }

pub fn Contents.has_pool(self) -> Bool { @liquid >= smallest_pool }

// A plunge traps air in proportion to how much lands, and to how far its speed is above gentle.
// The speed is capped where a unit would froth more than itself.
pub fn air_trapped(units: Size, speed: Size) -> Int {
  claim 0 <= result <= units * air_per_unit
  claim (result == 0) == (units == 0 or speed <= gentle_landing_speed)
  claim if 0 <= speed - gentle_landing_speed <= air_per_unit {
    result == units * (speed - gentle_landing_speed)
  }

  units * (speed - gentle_landing_speed).clamp(0, air_per_unit)
}

// Takes in liquid that lands at `speed`, and returns how many units that whips into froth.
pub fn Contents.plunge(edit self, units: Size, speed: Size) -> Size {
  claim @units() == old @units() + units
  claim @froth == old @froth + result
  claim if old @liquid >= smallest_pool {
    result * air_per_unit + @air == old @air + air_trapped(units, speed)
  }

  // There's no froth from a dry jar or a gentle pour, and never more than what landed.
  claim if old @liquid < smallest_pool or speed <= gentle_landing_speed { result == 0 }
  claim result <= units

  air = @air + (if @has_pool() { air_trapped(units, speed) } else { 0 })
  whipped = air / air_per_unit
  @air = air % air_per_unit
  @liquid += units - whipped
  @froth += whipped
  whipped
}

// Takes in froth that has slid across from the other jar.
pub fn Contents.add_froth(edit self, units: Size) {
  claim @froth == old @froth + units and @liquid == old @liquid

  @froth += units
}

// Lets the froth drain back into the liquid for one tick.
pub fn Contents.drain(edit self) {
  claim @units() == old @units()
  claim @froth <= old @froth

  if @froth == 0 { return }
  seepage = @seepage + max(@froth, slowest_drain)
  drained = min(seepage / froth_lifetime, @froth)
  @seepage = seepage % froth_lifetime
  @froth -= drained
  @liquid += drained
}

// Gives up what's wanted, or as much of it as there is.
pub fn Contents.remove(edit self, wanted: Portion) -> Portion {
  claim result.liquid == min(wanted.liquid, old @liquid) and @liquid == old @liquid - result.liquid
  claim result.froth == min(wanted.froth, old @froth) and @froth == old @froth - result.froth

  removed = Portion { liquid: min(wanted.liquid, @liquid), froth: min(wanted.froth, @froth) }
  @liquid -= removed.liquid
  @froth -= removed.froth
  removed
}

// Pouring more, or pouring faster, never raises less froth. The limits are far above a whole batch.
pub proof fn more_and_faster_never_froths_less(
  contents: Contents,
  units: u16,
  speed: u16,
  more: u16,
  faster: u16,
) {
  require contents.units() <= 1_000_000, units <= more, speed <= faster
  claim whipped_by(contents, units, speed) <= whipped_by(contents, more, faster)
}

fn whipped_by(contents: Contents, units: Size, speed: Size) -> Size {
  var trial = copy contents
  trial.plunge(units, speed)
}
