// The part of a tick in which drops land, in a jar, in the cup or on the floor.
import ./account
import ./contents { Portion }
import ./drop { Drop }
import ./floor { Floor }
import ./impact
import ./jar { Jar }
import ./laws { froth_landed, has_received, is_fair, landed_from, spilled_by, whipped_by }
import ./stream
import ./vessel { Vessel }

// A drop's arrival in a jar or the cup, or on the floor if `vessel` is none. `whipped` is the new
// froth that it made.
pub data Landing {
  vessel: Vessel?,
  x: F64,
  portion: Portion,
  speed: Size,
  whipped: Size = 0,
  pour: Int? = none,
}

// Puts each drop that has landed where it belongs, and returns those that are still in the air.
pub fn land(
  drops: [Drop],
  edit red: Jar,
  edit blue: Jar,
  edit cup: Jar,
  has_cup: Bool,
  edit floor: Floor,
  now: Int,
) -> (List<Drop>, List<Landing>) {
  claim red.units() + blue.units() + cup.units() + floor.units() + stream.units(result.0)
    == old red.units()
      + old blue.units()
      + old cup.units()
      + old floor.units()
      + stream.units(drops)
  claim red.units() >= old red.units() and blue.units() >= old blue.units()
  claim red.contents.liquid >= old red.contents.liquid
  claim blue.contents.liquid >= old blue.contents.liquid
  claim cup.units() >= old cup.units() and cup.contents.liquid >= old cup.contents.liquid
  claim if not has_cup { cup.units() == old cup.units() }
  claim floor.units() >= old floor.units()
  claim floor.units() == old floor.units() + spilled_by(result.1)
  claim stream.froth(result.0) + froth_landed(result.1) == stream.froth(drops)
  claim red.contents.froth + blue.contents.froth + cup.contents.froth + stream.froth(result.0)
    <= old red.contents.froth
      + old blue.contents.froth
      + old cup.contents.froth
      + stream.froth(drops)
      + whipped_by(result.1)
  claim every landing in result.1 { is_fair(landing) }
  claim has_received(old red, red, :red, result.1) and has_received(old blue, blue, :blue, result.1)
  claim has_received(old cup, cup, :cup, result.1)
  claim every number: Int? {
    stream.units_from(number, result.0) + landed_from(number, result.1)
      == stream.units_from(number, drops)
  }

  var airborne = List<Drop>(), landings = List<Landing>()
  for i, falling in drops {
    invariant red.units() + blue.units() + cup.units() + floor.units() + stream.units(airborne)
      == old red.units()
        + old blue.units()
        + old cup.units()
        + old floor.units()
        + stream.units(drops[..i])
    invariant red.contents.froth + blue.contents.froth + cup.contents.froth + stream.froth(airborne)
      <= old (red.contents.froth + blue.contents.froth + cup.contents.froth)
        + stream.froth(drops[..i])
        + whipped_by(landings)
    invariant floor.units() == old floor.units() + spilled_by(landings)
    invariant stream.froth(airborne) + froth_landed(landings) == stream.froth(drops[..i])
    invariant has_received(old red, red, :red, landings)
    invariant has_received(old blue, blue, :blue, landings)
    invariant has_received(old cup, cup, :cup, landings)
    invariant every number: Int? {
      stream.units_from(number, airborne) + landed_from(number, landings)
        == stream.units_from(number, drops[..i])
    }

    var drop = copy falling
    if not impact.is_leaving(drop, red, :red) and impact.meet(edit drop, red) {
      landings.push(land_in_jar(drop, edit red, :red, edit airborne, now))
    } else if not impact.is_leaving(drop, blue, :blue) and impact.meet(edit drop, blue) {
      landings.push(land_in_jar(drop, edit blue, :blue, edit airborne, now))
    } else if has_cup and not impact.is_leaving(drop, cup, :cup) and impact.meet(edit drop, cup) {
      landings.push(land_in_jar(drop, edit cup, :cup, edit airborne, now))
    } else if drop.position.y <= 0.0 {
      landings.push(land_on_floor(drop, edit floor, edit airborne, now))
    } else {
      airborne.push(drop)
    }
  }

  (airborne, landings)
}

fn land_in_jar(
  drop: Drop,
  edit jar: Jar,
  vessel: Vessel,
  edit airborne: List<Drop>,
  now: Int,
) -> Landing {
  claim jar.units() + stream.units(airborne)
    == old jar.units() + stream.units(old airborne) + drop.units()
  claim jar.units() >= old jar.units() and jar.contents.liquid >= old jar.contents.liquid
  claim jar.contents.froth + stream.froth(airborne)
    == old jar.contents.froth + stream.froth(old airborne) + drop.portion.froth + result.whipped
  claim is_fair(result) and result.vessel == vessel and result.portion.froth == drop.portion.froth
  claim account.of(jar.contents) == account.of(old jar.contents).after_landing(result)
  claim result.whipped == account.of(old jar.contents).new_froth(result)

  portion = after_splash(drop, jar.head_thickness(), edit airborne, now)
  speed = (drop.velocity - jar.velocity()).length().to_int_clamped(0, 10_000)
  whipped = jar.receive(portion, speed)
  Landing { vessel, x: drop.position.x, portion, speed, whipped, pour: drop.pour }
}

fn land_on_floor(drop: Drop, edit floor: Floor, edit airborne: List<Drop>, now: Int) -> Landing {
  claim floor.units() + stream.units(airborne)
    == old floor.units() + stream.units(old airborne) + drop.units()
  claim floor.units() >= old floor.units() and result.whipped == 0 and result.vessel is none
  claim floor.units() == old floor.units() + result.portion.units()
  claim stream.froth(airborne) == stream.froth(old airborne)
  claim result.portion.froth == drop.portion.froth

  portion = after_splash(drop, 0.0, edit airborne, now)
  floor.spill(drop.position.x, portion.units())
  speed = drop.velocity.length().to_int_clamped(0, 10_000)
  Landing { vessel: none, x: drop.position.x, portion, speed, pour: drop.pour }
}

// Returns what's left of a drop once any splash has gone back into the air.
fn after_splash(drop: Drop, head: F64, edit airborne: List<Drop>, now: Int) -> Portion {
  bead = impact.splash(drop, head, now) else return drop.portion
  airborne.push(bead)
  Portion { ..drop.portion, liquid: drop.portion.liquid - 1 }
}
