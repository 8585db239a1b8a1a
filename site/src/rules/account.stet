// What a tick has to do to a jar or the cup, in the words and the figures of README.md. Only claims
// read this. It shares no constant or helper with the code, so that one slip can't change both.
import ./contents { Contents }
import ./drop { Drop }
import ./kitchen { Report }
import ./landing { Landing }
import ./vessel { Vessel }

// `air` and `seepage` are the remainders that are carried over from frothing and from draining.
pub spec data Account { liquid: Int, froth: Int, air: Int, seepage: Int }

pub spec fn of(jar: Contents) -> Account {
  Account { liquid: jar.liquid, froth: jar.froth, air: jar.air, seepage: jar.seepage }
}

// A jar pours, then takes in each of its landings in turn, and then drains.
pub spec fn Account.after_tick(self, vessel: Vessel, report: Report) -> Account {
  @after_pouring(vessel, report.poured).after_landings(vessel, report.landings).after_draining()
}

pub spec fn Account.after_pouring(self, vessel: Vessel, poured: [Drop]) -> Account {
  Account {
    ..self,
    liquid: @liquid - liquid_from(vessel, poured),
    froth: @froth - froth_from(vessel, poured),
  }
}

pub spec fn liquid_from(vessel: Vessel, poured: [Drop]) -> Int {
  poured.sum(drop => if drop.source == vessel { drop.portion.liquid } else { 0 })
}

pub spec fn froth_from(vessel: Vessel, poured: [Drop]) -> Int {
  poured.sum(drop => if drop.source == vessel { drop.portion.froth } else { 0 })
}

pub spec fn Account.after_landings(self, vessel: Vessel, landings: [Landing]) -> Account {
  last = landings.last() else return self
  before = @after_landings(vessel, landings[..landings.size - 1])
  if last.vessel == vessel { before.after_landing(last) } else { before }
}

pub spec fn Account.after_landing(self, landing: Landing) -> Account {
  Account {
    ..self,
    liquid: @liquid + landing.portion.liquid - @new_froth(landing),
    froth: @froth + landing.portion.froth + @new_froth(landing),
    air: @air_with(landing) % 1800,
  }
}

// A landing makes units × (speed − 140) / 1,800 of froth, if the jar has 200 units of liquid.
pub spec fn Account.new_froth(self, landing: Landing) -> Int { @air_with(landing) / 1800 }

spec fn Account.air_with(self, landing: Landing) -> Int {
  if @liquid < 200 or landing.speed <= 140 { return @air }
  @air + landing.portion.liquid * min(landing.speed - 140, 1800)
}

// Each tick a 6,000th of the froth turns back into liquid, and a thin head counts as 100 units.
pub spec fn Account.after_draining(self) -> Account {
  if @froth == 0 { return self }
  due = @seepage + max(@froth, 100)
  Account { ..self, liquid: @liquid + due / 6000, froth: @froth - due / 6000, seepage: due % 6000 }
}

// Whether each landing in this jar gives the new froth that it really made.
pub spec fn Account.agrees_with(self, vessel: Vessel, landings: [Landing]) -> Bool {
  last = landings.last() else return true
  earlier = landings[..landings.size - 1]
  @agrees_with(vessel, earlier)
    and (last.vessel != vessel or last.whipped == @after_landings(vessel, earlier).new_froth(last))
}
