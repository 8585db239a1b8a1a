// What a tick has to keep true. Only claims read this.
import ./account
import ./contents { gentle_landing_speed }
import ./drop { Drop }
import ./jar { Jar }
import ./kitchen { Report }
import ./landing { Landing }
import ./vessel { Vessel }

// A jar only loses liquid while the liquid's surface is above its lip, and only loses chocolate of
// any kind while that or the top of its froth is.
pub spec fn keeps_what_is_below_its_lip(before: Jar, after: Jar) -> Bool {
  before.liquid_level() > 0.0
    or (after.contents.liquid >= before.contents.liquid
      and (before.froth_level() > 0.0 or after.units() >= before.units()))
}

// Nothing leaves from below the lip, and liquid that's a quarter of a centimeter above it does.
pub spec fn pours_by_its_level(jar: Jar, vessel: Vessel, poured: [Drop]) -> Bool {
  liquid = account.liquid_from(vessel, poured)
  (if liquid > 0 { jar.liquid_level() > 0.0 })
    and (if account.froth_from(vessel, poured) > 0 { jar.froth_level() > 0.0 })
    and (if jar.liquid_level() >= 0.25 and jar.contents.liquid > 0 { liquid > 0 })
}

pub spec fn is_accounted_for(before: Jar, after: Jar, vessel: Vessel, report: Report) -> Bool {
  opening = account.of(before.contents)
  account.of(after.contents) == opening.after_tick(vessel, report)
    and opening.after_pouring(vessel, report.poured).agrees_with(vessel, report.landings)
}

// The same, for just the part of a tick in which drops land.
pub spec fn has_received(before: Jar, after: Jar, vessel: Vessel, landings: [Landing]) -> Bool {
  opening = account.of(before.contents)
  account.of(after.contents) == opening.after_landings(vessel, landings)
    and opening.agrees_with(vessel, landings)
}

pub spec fn has_lost_nothing(before: Jar, after: Jar) -> Bool {
  after.units() >= before.units() and after.contents.liquid >= before.contents.liquid
}

pub spec fn whipped_by(landings: [Landing]) -> Int { landings.sum(landing => landing.whipped) }

pub spec fn froth_landed(landings: [Landing]) -> Int {
  landings.sum(landing => landing.portion.froth)
}

pub spec fn spilled_by(landings: [Landing]) -> Int {
  landings.sum(landing => if landing.vessel is none { landing.portion.units() } else { 0 })
}

pub spec fn landed_from(number: Int?, landings: [Landing]) -> Int {
  landings.sum(landing => if landing.pour == number { landing.portion.units() } else { 0 })
}

pub spec fn is_fair(landing: Landing) -> Bool {
  landing.whipped == 0
    or (landing.vessel is not none
      and landing.speed > gentle_landing_speed
      and landing.whipped <= landing.portion.liquid)
}
