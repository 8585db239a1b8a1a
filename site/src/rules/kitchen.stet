// The whole batch of chocolate, wherever it is, and how it moves in a tick.
import ./account
import ./contents { Contents, Portion, gentle_landing_speed }
import ./drop { Drop }
import ./feast { Feast }
import ./floor { Floor }
import ./glaze { Glaze }
import ./grip { Grip }
import ./guest { Guest }
import ./impact
import ./jar { Jar, empty_cup }
import ./numbering { Handling, Numbering }
import ./outcome { Outcome }
import ./pace
import ./space { tick }
import ./stream
import ./vessel { Vessel }

part hosting, ledger

// The Maya counted cacao by the pik, which is 8,000 beans.
pub const batch = 8000

// A drop's arrival in a jar or the cup, or on the floor if `vessel` is none. `whipped` is the new
// froth that it made.
pub data Landing {
  vessel: Vessel?,
  x: F64,
  portion: Portion,
  speed: Size,
  whipped: Size = 0,
  pour: Int? = none,
}

// What happened in one tick.
pub data Report { poured: List<Drop> = [], landings: List<Landing> = [] }

pub type Kitchen {
  pub readonly red: Jar,
  pub readonly blue: Jar,
  pub readonly cup: Jar = empty_cup(),
  pub readonly feast: Feast? = none,
  pub readonly drops: List<Drop> = [],
  pub readonly floor: Floor = Floor(),
  pub readonly ticks: Int = 0,
  numbering: Numbering = Numbering(),
}
  // No unit of chocolate is ever made or lost.
  claim @red.units()
      + @blue.units()
      + @cup.units()
      + stream.units(@drops)
      + @floor.units()
      + @served()
    == batch

  // The cup is only set out once the guests have been called.
  claim if @feast is none { @cup.units() == 0 }

  // A feast is over just when all five have been served, or more than 6,800 units have gone.
  claim if @feast is some(feast) {
    feast.is_over() == (has_served_all(feast) or @floor.units() + feast.served() > 6800)
  }

  // While it goes on, someone is always waiting, and it's never a guest who has had a cup.
  claim if @feast is some(feast) {
    if feast.waiting() is some(guest) {
      not feast.is_over() and feast.cup_of(guest) is none
    } else {
      feast.is_over()
    }
  }

  // Whatever is done, nobody gets a second cup or changes their remark, and the end stays put.
  claim every method { keeps_its_past(old @feast, @feast) }

pub fn Kitchen.new() -> Kitchen {
  Kitchen { red: Jar(Glaze.red.home(), Contents(batch)), blue: Jar(Glaze.blue.home(), Contents(0)) }
}

pub fn Kitchen.jar(self, glaze: Glaze) -> read Jar {
  if glaze == :red { @red } else { @blue }
}

pub fn Kitchen.vessel(self, vessel: Vessel) -> read Jar {
  if vessel.glaze() is some(glaze) { @jar(glaze) } else { @cup }
}

pub fn Kitchen.fuller_jar(self) -> Glaze {
  if @blue.units() > @red.units() { :blue } else { :red }
}

pub fn Kitchen.lower_jar(self) -> Glaze {
  if @blue.pose().mouth.y < @red.pose().mouth.y { :blue } else { :red }
}

pub fn Kitchen.has_chocolate(self) -> Bool { @red.units() + @blue.units() > 0 }

pub fn Kitchen.is_home(self, glaze: Glaze) -> Bool {
  (@jar(glaze).pose().mouth - glaze.home().mouth).length() < 2.0
}

pub fn Kitchen.seconds(self) -> F64 { F64(@ticks) * tick }

// The froth on both jars together.
pub fn Kitchen.head_units(self) -> Size { @red.contents.froth + @blue.contents.froth }

pub fn Kitchen.step(edit self, grip: Grip?) -> Report {
  claim keeps_what_is_below_its_lip(old @red, @red)
  claim keeps_what_is_below_its_lip(old @blue, @blue)
  claim keeps_what_is_below_its_lip(old @cup, @cup)

  // That holds of what leaves it too, so a leak can't hide behind what lands in the same tick.
  claim pours_by_its_level(old @red, :red, result.poured)
  claim pours_by_its_level(old @blue, :blue, result.poured)
  claim pours_by_its_level(old @cup, :cup, result.poured)

  // Each of them ends with just what the froth's formula gives, and the report says what that made.
  claim is_accounted_for(old @red, @red, :red, result)
  claim is_accounted_for(old @blue, @blue, :blue, result)
  claim is_accounted_for(old @cup, @cup, :cup, result)

  // All new froth, wherever it is, comes from a fast landing in a jar or the cup.
  claim @all_froth() <= old @all_froth() + whipped_by(result.landings)
  claim every landing in result.landings { is_fair(landing) }

  // Froth that lands was froth in the air, so none can appear under another name.
  claim stream.froth(@drops) + froth_landed(result.landings)
    == stream.froth(old @drops) + stream.froth(result.poured)

  // What's spilled stays spilled, and is just what landed outside the jars and the cup.
  claim @floor.units() >= old @floor.units()
  claim @floor.units() == old @floor.units() + spilled_by(result.landings)

  // Nobody is served by time passing, and the turn stays where it is unless the feast ends.
  claim @feast?.cups == old @feast?.cups
  claim @waiting() is none or @waiting() == old @waiting()

  // No unit moves from one pour to another, between leaving its jar and landing.
  claim every number: Int? {
    stream.units_from(number, @drops) + landed_from(number, result.landings)
      == stream.units_from(number, old @drops) + stream.units_from(number, result.poured)
  }

  @numbering.watch(grip, @ticks)
  (red_handling, blue_handling) = (@handling(:red, grip), @handling(:blue, grip))
  poured = pour(edit @red, :red, red_handling, edit @numbering, @ticks)
    + pour(edit @blue, :blue, blue_handling, edit @numbering, @ticks)
    + pour(edit @cup, :cup, :standing, edit @numbering, @ticks)
  prove account.of(@red.contents) == account.of(old @red.contents).after_pouring(:red, poured)
  prove account.of(@blue.contents) == account.of(old @blue.contents).after_pouring(:blue, poured)
  prove account.of(@cup.contents) == account.of(old @cup.contents).after_pouring(:cup, poured)
  falling = stream.fall(@drops, F64(@ticks) * tick)
  (airborne, landings) =
    land(falling, edit @red, edit @blue, edit @cup, @feast is not none, edit @floor, @ticks)
  @drops = airborne + poured
  carry(edit @red, :red, grip)
  carry(edit @blue, :blue, grip)
  @red.drain()
  @blue.drain()
  @cup.drain()
  @ticks += 1
  if edit @feast is some(feast) { feast.end_if_due(@floor.count_units(), @ticks) }
  Report { poured, landings }
}

fn Kitchen.handling(self, glaze: Glaze, grip: Grip?) -> Handling {
  if grip?.glaze == glaze { :held } else if @is_home(glaze) { :standing } else { :going_home }
}

// A jar only loses liquid while the liquid's surface is above its lip, and only loses chocolate of
// any kind while that or the top of its froth is.
spec fn keeps_what_is_below_its_lip(before: Jar, after: Jar) -> Bool {
  before.liquid_level() > 0.0
    or (after.contents.liquid >= before.contents.liquid
      and (before.froth_level() > 0.0 or after.units() >= before.units()))
}

// Nothing leaves from below the lip, and liquid that's a quarter of a centimeter above it does.
spec fn pours_by_its_level(jar: Jar, vessel: Vessel, poured: [Drop]) -> Bool {
  liquid = account.liquid_from(vessel, poured)
  (if liquid > 0 { jar.liquid_level() > 0.0 })
    and (if account.froth_from(vessel, poured) > 0 { jar.froth_level() > 0.0 })
    and (if jar.liquid_level() >= 0.25 and jar.contents.liquid > 0 { liquid > 0 })
}

spec fn is_accounted_for(before: Jar, after: Jar, vessel: Vessel, report: Report) -> Bool {
  opening = account.of(before.contents)
  account.of(after.contents) == opening.after_tick(vessel, report)
    and opening.after_pouring(vessel, report.poured).agrees_with(vessel, report.landings)
}

// The same, for just the part of a tick in which drops land.
spec fn has_received(before: Jar, after: Jar, vessel: Vessel, landings: [Landing]) -> Bool {
  opening = account.of(before.contents)
  account.of(after.contents) == opening.after_landings(vessel, landings)
    and opening.agrees_with(vessel, landings)
}

spec fn Kitchen.all_froth(self) -> Int {
  @red.contents.froth + @blue.contents.froth + @cup.contents.froth + stream.froth(@drops)
}

pub spec fn whipped_by(landings: [Landing]) -> Int { landings.sum(landing => landing.whipped) }

spec fn froth_landed(landings: [Landing]) -> Int { landings.sum(landing => landing.portion.froth) }

pub spec fn spilled_by(landings: [Landing]) -> Int {
  landings.sum(landing => if landing.vessel is none { landing.portion.units() } else { 0 })
}

spec fn landed_from(number: Int?, landings: [Landing]) -> Int {
  landings.sum(landing => if landing.pour == number { landing.portion.units() } else { 0 })
}

spec fn is_fair(landing: Landing) -> Bool {
  landing.whipped == 0
    or (landing.vessel is not none
      and landing.speed > gentle_landing_speed
      and landing.whipped <= landing.portion.liquid)
}

// Returns what leaves the jar in this tick, as a thread of liquid and a clump of froth.
fn pour(
  edit jar: Jar,
  vessel: Vessel,
  handling: Handling,
  edit numbering: Numbering,
  now: Int,
) -> List<Drop> {
  claim jar.units() + stream.units(result) == old jar.units()
  claim jar.contents.froth + stream.froth(result) == old jar.contents.froth
  claim keeps_what_is_below_its_lip(old jar, jar)
  claim pours_by_its_level(old jar, vessel, result)
  claim every drop in result { drop.source == vessel }
  claim every other: Vessel {
    other == vessel or account.liquid_from(other, result) == account.froth_from(other, result) == 0
  }

  claim account.of(jar.contents) == account.of(old jar.contents).after_pouring(vessel, result)

  spout = Drop {
    portion: Portion {},
    form: :thread,
    position: jar.spout(),
    velocity: jar.outflow_velocity(),
    born: now,
    source: vessel,
    flow: jar.liquid_rate(),
  }

  out = jar.pour()
  var drops = List<Drop>()
  if out.liquid > 0 {
    number = numbering.of_liquid(vessel, handling, now)
    drops.push(Drop { ..spout, portion: Portion { liquid: out.liquid }, pour: number })
  }

  if out.froth > 0 {
    number = numbering.of_froth(vessel, handling, now)
    drops.push(Drop { ..spout, portion: Portion { froth: out.froth }, form: :clump, pour: number })
  }

  drops
}

// Puts each drop that has landed where it belongs, and returns those that are still in the air.
fn land(
  drops: [Drop],
  edit red: Jar,
  edit blue: Jar,
  edit cup: Jar,
  has_cup: Bool,
  edit floor: Floor,
  now: Int,
) -> (List<Drop>, List<Landing>) {
  claim red.units() + blue.units() + cup.units() + floor.units() + stream.units(result.0)
    == old red.units()
      + old blue.units()
      + old cup.units()
      + old floor.units()
      + stream.units(drops)
  claim red.units() >= old red.units() and blue.units() >= old blue.units()
  claim red.contents.liquid >= old red.contents.liquid
  claim blue.contents.liquid >= old blue.contents.liquid
  claim cup.units() >= old cup.units() and cup.contents.liquid >= old cup.contents.liquid
  claim if not has_cup { cup.units() == old cup.units() }
  claim floor.units() >= old floor.units()
  claim floor.units() == old floor.units() + spilled_by(result.1)
  claim stream.froth(result.0) + froth_landed(result.1) == stream.froth(drops)
  claim red.contents.froth + blue.contents.froth + cup.contents.froth + stream.froth(result.0)
    <= old red.contents.froth
      + old blue.contents.froth
      + old cup.contents.froth
      + stream.froth(drops)
      + whipped_by(result.1)
  claim every landing in result.1 { is_fair(landing) }
  claim has_received(old red, red, :red, result.1) and has_received(old blue, blue, :blue, result.1)
  claim has_received(old cup, cup, :cup, result.1)
  claim every number: Int? {
    stream.units_from(number, result.0) + landed_from(number, result.1)
      == stream.units_from(number, drops)
  }

  var airborne = List<Drop>(), landings = List<Landing>()
  for i, falling in drops {
    invariant red.units() + blue.units() + cup.units() + floor.units() + stream.units(airborne)
      == old red.units()
        + old blue.units()
        + old cup.units()
        + old floor.units()
        + stream.units(drops[..i])
    invariant red.contents.froth + blue.contents.froth + cup.contents.froth + stream.froth(airborne)
      <= old (red.contents.froth + blue.contents.froth + cup.contents.froth)
        + stream.froth(drops[..i])
        + whipped_by(landings)
    invariant floor.units() == old floor.units() + spilled_by(landings)
    invariant stream.froth(airborne) + froth_landed(landings) == stream.froth(drops[..i])
    invariant has_received(old red, red, :red, landings)
    invariant has_received(old blue, blue, :blue, landings)
    invariant has_received(old cup, cup, :cup, landings)
    invariant every number: Int? {
      stream.units_from(number, airborne) + landed_from(number, landings)
        == stream.units_from(number, drops[..i])
    }

    var drop = copy falling
    if not impact.is_leaving(drop, red, :red) and impact.meet(edit drop, red) {
      landings.push(land_in_jar(drop, edit red, :red, edit airborne, now))
    } else if not impact.is_leaving(drop, blue, :blue) and impact.meet(edit drop, blue) {
      landings.push(land_in_jar(drop, edit blue, :blue, edit airborne, now))
    } else if has_cup and not impact.is_leaving(drop, cup, :cup) and impact.meet(edit drop, cup) {
      landings.push(land_in_jar(drop, edit cup, :cup, edit airborne, now))
    } else if drop.position.y <= 0.0 {
      landings.push(land_on_floor(drop, edit floor, edit airborne, now))
    } else {
      airborne.push(drop)
    }
  }

  (airborne, landings)
}

fn land_in_jar(
  drop: Drop,
  edit jar: Jar,
  vessel: Vessel,
  edit airborne: List<Drop>,
  now: Int,
) -> Landing {
  claim jar.units() + stream.units(airborne)
    == old jar.units() + stream.units(old airborne) + drop.units()
  claim jar.units() >= old jar.units() and jar.contents.liquid >= old jar.contents.liquid
  claim jar.contents.froth + stream.froth(airborne)
    == old jar.contents.froth + stream.froth(old airborne) + drop.portion.froth + result.whipped
  claim is_fair(result) and result.vessel == vessel and result.portion.froth == drop.portion.froth
  claim account.of(jar.contents) == account.of(old jar.contents).after_landing(result)
  claim result.whipped == account.of(old jar.contents).new_froth(result)

  portion = after_splash(drop, jar.head_thickness(), edit airborne, now)
  speed = (drop.velocity - jar.velocity()).length().to_int_clamped(0, 10_000)
  whipped = jar.receive(portion, speed)
  Landing { vessel, x: drop.position.x, portion, speed, whipped, pour: drop.pour }
}

fn land_on_floor(drop: Drop, edit floor: Floor, edit airborne: List<Drop>, now: Int) -> Landing {
  claim floor.units() + stream.units(airborne)
    == old floor.units() + stream.units(old airborne) + drop.units()
  claim floor.units() >= old floor.units() and result.whipped == 0 and result.vessel is none
  claim floor.units() == old floor.units() + result.portion.units()
  claim stream.froth(airborne) == stream.froth(old airborne)
  claim result.portion.froth == drop.portion.froth

  portion = after_splash(drop, 0.0, edit airborne, now)
  floor.spill(drop.position.x, portion.units())
  speed = drop.velocity.length().to_int_clamped(0, 10_000)
  Landing { vessel: none, x: drop.position.x, portion, speed, pour: drop.pour }
}

// Returns what's left of a drop once any splash has gone back into the air.
fn after_splash(drop: Drop, head: F64, edit airborne: List<Drop>, now: Int) -> Portion {
  bead = impact.splash(drop, head, now) else return drop.portion
  airborne.push(bead)
  Portion { ..drop.portion, liquid: drop.portion.liquid - 1 }
}

fn carry(edit jar: Jar, glaze: Glaze, grip: Grip?) {
  claim identical(jar.contents, old jar.contents)

  goal = if grip is some(held) and held.glaze == glaze {
    held.pose
  } else {
    pace.way_home(jar, glaze)
  }

  jar.follow(goal, glaze.other().home_x)
}
