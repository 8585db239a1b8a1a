// The part of a tick in which chocolate leaves a jar or the cup.
import ./account
import ./contents { Portion }
import ./drop { Drop }
import ./jar { Jar }
import ./laws { keeps_what_is_below_its_lip, pours_by_its_level }
import ./numbering { Handling, Numbering }
import ./stream
import ./vessel { Vessel }

// Returns what leaves the jar in this tick, as a thread of liquid and a clump of froth.
pub fn pour(
  edit jar: Jar,
  vessel: Vessel,
  handling: Handling,
  edit numbering: Numbering,
  now: Int,
) -> List<Drop> {
  claim jar.units() + stream.units(result) == old jar.units()
  claim jar.contents.froth + stream.froth(result) == old jar.contents.froth
  claim keeps_what_is_below_its_lip(old jar, jar)
  claim pours_by_its_level(old jar, vessel, result)
  claim every drop in result { drop.source == vessel }
  claim every other: Vessel {
    other == vessel or account.liquid_from(other, result) == account.froth_from(other, result) == 0
  }

  claim account.of(jar.contents) == account.of(old jar.contents).after_pouring(vessel, result)

  spout = Drop {
    portion: Portion {},
    form: :thread,
    position: jar.spout(),
    velocity: jar.outflow_velocity(),
    born: now,
    source: vessel,
    flow: jar.liquid_rate(),
  }

  out = jar.pour()
  var drops = List<Drop>()
  if out.liquid > 0 {
    number = numbering.of_liquid(vessel, handling, now)
    drops.push(Drop { ..spout, portion: Portion { liquid: out.liquid }, pour: number })
  }

  if out.froth > 0 {
    number = numbering.of_froth(vessel, handling, now)
    drops.push(Drop { ..spout, portion: Portion { froth: out.froth }, form: :clump, pour: number })
  }

  drops
}
