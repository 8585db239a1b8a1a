// The whole batch of chocolate, wherever it is, and how it moves in a tick.
import ./account
import ./contents { Contents }
import ./drop { Drop }
import ./feast { Feast }
import ./floor { Floor }
import ./glaze { Glaze }
import ./grip { Grip }
import ./guest { Guest }
import ./jar { Jar, empty_cup }
import ./landing { Landing, land }
import ./laws
import ./numbering { Handling, Numbering }
import ./outcome { Outcome }
import ./outflow { pour }
import ./pace
import ./space { tick }
import ./stream
import ./vessel { Vessel }
import ./vessels { Vessels }

// These have the kitchen's methods for a feast and for the ledger.
part hosting, ledger

// The Maya counted cacao by the pik, which is 8,000 beans.
pub const batch = 8000

// What happened in one tick.
pub data Report { poured: List<Drop> = [], landings: List<Landing> = [] }

pub type Kitchen {
  pub readonly vessels: Vessels,
  pub readonly feast: Feast? = none,
  pub readonly drops: List<Drop> = [],
  pub readonly floor: Floor = Floor(),
  pub readonly ticks: Int = 0,
  numbering: Numbering = Numbering(),
}
  // No unit of chocolate is ever made or lost.
  claim @vessels.units() + stream.units(@drops) + @floor.units() + @served() == batch

  // The cup is only set out once the guests have been called.
  claim if @feast is none { @vessels.cup.units() == 0 }

  // A feast is over just when all five have been served, or more than 6,800 units have gone.
  claim if @feast is some(feast) {
    feast.is_over() == (has_served_all(feast) or @floor.units() + feast.served() > 6800)
  }

  // While it goes on, someone is always waiting, and it's never a guest who has had a cup.
  claim if @feast is some(feast) {
    if feast.waiting() is some(guest) {
      not feast.is_over() and feast.cup_of(guest) is none
    } else {
      feast.is_over()
    }
  }

  // Whatever is done, nobody gets a second cup or changes their remark, and the end stays put.
  claim every method { keeps_its_past(old @feast, @feast) }

pub fn Kitchen.new() -> Kitchen {
  (red, blue) = (Jar(Glaze.red.home(), Contents(batch)), Jar(Glaze.blue.home(), Contents(0)))
  Kitchen { vessels: Vessels { red, blue } }
}

pub fn Kitchen.jar(self, glaze: Glaze) -> read Jar {
  if glaze == :red { @vessels.red } else { @vessels.blue }
}

pub fn Kitchen.cup(self) -> read Jar { @vessels.cup }

pub fn Kitchen.fuller_jar(self) -> Glaze {
  if @vessels.blue.units() > @vessels.red.units() { :blue } else { :red }
}

pub fn Kitchen.lower_jar(self) -> Glaze {
  if @vessels.blue.pose().mouth.y < @vessels.red.pose().mouth.y { :blue } else { :red }
}

pub fn Kitchen.has_chocolate(self) -> Bool { @vessels.red.units() + @vessels.blue.units() > 0 }

pub fn Kitchen.is_home(self, glaze: Glaze) -> Bool {
  (@jar(glaze).pose().mouth - glaze.home().mouth).length() < 2.0
}

pub fn Kitchen.seconds(self) -> F64 { F64(@ticks) * tick }

// The froth on both jars together.
pub fn Kitchen.head_units(self) -> Size {
  @vessels.red.contents.froth + @vessels.blue.contents.froth
}

pub fn Kitchen.step(edit self, grip: Grip?) -> Report {
  claim every vessel: Vessel {
    laws.keeps_what_is_below_its_lip(old @vessels.of(vessel), @vessels.of(vessel))
  }

  // That holds of what leaves it too, so a leak can't hide behind what lands in the same tick.
  claim every vessel: Vessel {
    laws.pours_by_its_level(old @vessels.of(vessel), vessel, result.poured)
  }

  // Each of them ends with just what the froth's formula gives, and the report says what that made.
  claim every vessel: Vessel {
    laws.is_accounted_for(old @vessels.of(vessel), @vessels.of(vessel), vessel, result)
  }

  // All new froth, wherever it is, comes from a fast landing in a jar or the cup.
  claim @vessels.froth() + stream.froth(@drops)
    <= old @vessels.froth() + stream.froth(old @drops) + laws.whipped_by(result.landings)
  claim every landing in result.landings { laws.is_fair(landing) }

  // Froth that lands was froth in the air, so none can appear under another name.
  claim stream.froth(@drops) + laws.froth_landed(result.landings)
    == stream.froth(old @drops) + stream.froth(result.poured)

  // The spills grow by just what landed outside the jars and the cup.
  claim @floor.units() == old @floor.units() + laws.spilled_by(result.landings)

  // Nobody is served by time passing, and the turn stays where it is unless the feast ends.
  claim @feast?.cups == old @feast?.cups
  claim @waiting() is none or @waiting() == old @waiting()

  // No unit moves from one pour to another, between leaving its jar and landing.
  claim every number: Int? {
    stream.units_from(number, @drops) + laws.landed_from(number, result.landings)
      == stream.units_from(number, old @drops) + stream.units_from(number, result.poured)
  }

  @numbering.watch(grip, @ticks)
  (red_handling, blue_handling) = (@handling(:red, grip), @handling(:blue, grip))
  poured = pour(edit @vessels.red, :red, red_handling, edit @numbering, @ticks)
    + pour(edit @vessels.blue, :blue, blue_handling, edit @numbering, @ticks)
    + pour(edit @vessels.cup, :cup, :standing, edit @numbering, @ticks)
  prove every vessel: Vessel {
    account.of(@vessels.of(vessel).contents)
      == account.of(old @vessels.of(vessel).contents).after_pouring(vessel, poured)
  }

  falling = stream.fall(@drops, F64(@ticks) * tick)
  (airborne, landings) = land(falling, edit @vessels, @feast is not none, edit @floor, @ticks)
  @drops = airborne + poured
  carry(edit @vessels.red, :red, grip)
  carry(edit @vessels.blue, :blue, grip)
  @vessels.drain()
  @ticks += 1
  if edit @feast is some(feast) { feast.end_if_due(@floor.count_units(), @ticks) }
  Report { poured, landings }
}

fn Kitchen.handling(self, glaze: Glaze, grip: Grip?) -> Handling {
  if grip?.glaze == glaze { :held } else if @is_home(glaze) { :standing } else { :going_home }
}

fn carry(edit jar: Jar, glaze: Glaze, grip: Grip?) {
  claim identical(jar.contents, old jar.contents)

  goal = if grip is some(held) and held.glaze == glaze {
    held.pose
  } else {
    pace.way_home(jar, glaze)
  }

  jar.follow(goal, glaze.other().home_x)
}
