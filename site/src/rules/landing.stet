// The part of a tick in which drops land, in a jar, in the cup or on the floor.
import ./account
import ./contents { Portion }
import ./drop { Drop }
import ./floor { Floor }
import ./impact
import ./jar { Jar }
import ./laws {
  froth_landed, has_lost_nothing, has_received, is_fair, landed_from, spilled_by, whipped_by,
}
import ./stream
import ./vessel { Vessel }
import ./vessels { Vessels }

// A drop's arrival in a jar or the cup, or on the floor if `vessel` is none. `whipped` is the new
// froth that it made.
pub data Landing {
  vessel: Vessel?,
  x: F64,
  portion: Portion,
  speed: Size,
  whipped: Size = 0,
  pour: Int? = none,
}

// Puts each drop that has landed where it belongs, and returns those that are still in the air.
pub fn land(
  drops: [Drop],
  edit vessels: Vessels,
  has_cup: Bool,
  edit floor: Floor,
  now: Int,
) -> (List<Drop>, List<Landing>) {
  claim vessels.units() + floor.units() + stream.units(result.0)
    == old vessels.units() + old floor.units() + stream.units(drops)
  claim every vessel: Vessel { has_lost_nothing(old vessels.of(vessel), vessels.of(vessel)) }
  claim if not has_cup { vessels.cup.units() == old vessels.cup.units() }
  claim floor.units() >= old floor.units()
  claim floor.units() == old floor.units() + spilled_by(result.1)
  claim stream.froth(result.0) + froth_landed(result.1) == stream.froth(drops)
  claim vessels.froth() + stream.froth(result.0)
    <= old vessels.froth() + stream.froth(drops) + whipped_by(result.1)
  claim every landing in result.1 { is_fair(landing) }
  claim every vessel: Vessel {
    has_received(old vessels.of(vessel), vessels.of(vessel), vessel, result.1)
  }

  claim every number: Int? {
    stream.units_from(number, result.0) + landed_from(number, result.1)
      == stream.units_from(number, drops)
  }

  var airborne = List<Drop>(), landings = List<Landing>()
  for i, falling in drops {
    invariant vessels.units() + floor.units() + stream.units(airborne)
      == old vessels.units() + old floor.units() + stream.units(drops[..i])
    invariant vessels.froth() + stream.froth(airborne)
      <= old vessels.froth() + stream.froth(drops[..i]) + whipped_by(landings)
    invariant floor.units() == old floor.units() + spilled_by(landings)
    invariant stream.froth(airborne) + froth_landed(landings) == stream.froth(drops[..i])
    invariant every vessel: Vessel {
      has_received(old vessels.of(vessel), vessels.of(vessel), vessel, landings)
    }

    invariant every number: Int? {
      stream.units_from(number, airborne) + landed_from(number, landings)
        == stream.units_from(number, drops[..i])
    }

    var drop = copy falling
    if meet_vessels(edit drop, vessels, has_cup) is some(vessel) {
      landings.push(land_in_vessel(drop, edit vessels.of(vessel), vessel, edit airborne, now))
    } else if drop.position.y <= 0.0 {
      landings.push(land_on_floor(drop, edit floor, edit airborne, now))
    } else {
      airborne.push(drop)
    }
  }

  (airborne, landings)
}

// Turns the drop aside at any wall that it has hit, and returns the first vessel that it's landed
// in.
fn meet_vessels(edit drop: Drop, vessels: Vessels, has_cup: Bool) -> Vessel? {
  claim drop.portion == old drop.portion and drop.pour == old drop.pour
  claim has_cup or result != :cup

  for vessel in Vessel.all {
    if vessel == :cup and not has_cup { continue }
    jar = vessels.of(vessel)
    if not impact.is_leaving(drop, jar, vessel) and impact.meet(edit drop, jar) { return vessel }
  }

  none
}

fn land_in_vessel(
  drop: Drop,
  edit jar: Jar,
  vessel: Vessel,
  edit airborne: List<Drop>,
  now: Int,
) -> Landing {
  claim jar.units() + stream.units(airborne)
    == old jar.units() + stream.units(old airborne) + drop.units()
  claim has_lost_nothing(old jar, jar)
  claim jar.contents.froth + stream.froth(airborne)
    == old jar.contents.froth + stream.froth(old airborne) + drop.portion.froth + result.whipped
  claim is_fair(result) and result.vessel == vessel and result.portion.froth == drop.portion.froth
  claim account.of(jar.contents) == account.of(old jar.contents).after_landing(result)
  claim result.whipped == account.of(old jar.contents).new_froth(result)

  portion = after_splash(drop, jar.head_thickness(), edit airborne, now)
  speed = (drop.velocity - jar.velocity()).length().to_int_clamped(0, 10_000)
  whipped = jar.receive(portion, speed)
  Landing { vessel, x: drop.position.x, portion, speed, whipped, pour: drop.pour }
}

fn land_on_floor(drop: Drop, edit floor: Floor, edit airborne: List<Drop>, now: Int) -> Landing {
  claim floor.units() + stream.units(airborne)
    == old floor.units() + stream.units(old airborne) + drop.units()
  claim floor.units() >= old floor.units() and result.whipped == 0 and result.vessel is none
  claim floor.units() == old floor.units() + result.portion.units()
  claim stream.froth(airborne) == stream.froth(old airborne)
  claim result.portion.froth == drop.portion.froth

  portion = after_splash(drop, 0.0, edit airborne, now)
  floor.spill(drop.position.x, portion.units())
  speed = drop.velocity.length().to_int_clamped(0, 10_000)
  Landing { vessel: none, x: drop.position.x, portion, speed, pour: drop.pour }
}

// Returns what's left of a drop once any splash has gone back into the air.
fn after_splash(drop: Drop, head: F64, edit airborne: List<Drop>, now: Int) -> Portion {
  bead = impact.splash(drop, head, now) else return drop.portion
  airborne.push(bead)
  Portion { ..drop.portion, liquid: drop.portion.liquid - 1 }
}
