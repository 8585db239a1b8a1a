// What the dotted guide shows. The drawing and the hint both go by this.
import ./aim { Aim, Arc }
import ./drop { Drop }
import ./glaze { Glaze }
import ./hand { Hand }
import ./jar { Jar }
import ./kitchen { Kitchen }

// A tipped jar drips for a long time. Under this many units a second, that isn't pouring.
const least_flow = 3.0

// Up to this many units that go astray are a bead or a clump, and not the stream.
const stray_units = 12

// Before a pour it's the spread of where the stream may go, and then the arc of any that misses.
pub type Guide = spread(Aim) | miss(Arc)

pub fn Guide.is_red(self) -> Bool {
  match self {
    :spread(aim) => not aim.is_true()
    :miss(_) => true
  }
}

// A stream that's going in gets no guide. A green one would promise that it's safe to tip faster.
pub fn guide_for(kitchen: Kitchen, hand: Hand) -> Guide? {
  held = try hand.grip
  jar = kitchen.jar(held.glaze)
  if hand.is_steered() or jar.units() == 0 { return none }

  (target_x, has_cup) = (held.glaze.other().home_x, kitchen.has_cup())
  flow = Arc { start: jar.spout(), velocity: jar.outflow_velocity(), target_x, has_cup }
  if is_flowing(jar) and not flow.goes_in() { return :miss(flow) }
  if miss_in_the_air(kitchen.drops, held.glaze, flow) is some(arc) { return :miss(arc) }
  if is_flowing(jar) or hand.bead(kitchen) is none { return none }
  :spread(Aim(held, jar, has_cup: has_cup))
}

fn is_flowing(jar: Jar) -> Bool { jar.contents.liquid > 0 and jar.liquid_rate() >= least_flow }

// What has already left the jar may be missing, since it was heavier or the draft has caught it.
// This is the arc of the last of that.
fn miss_in_the_air(drops: [Drop], glaze: Glaze, flow: Arc) -> Arc? {
  missing = drops.filter(drop => drop.source == glaze.vessel and not arc_of(drop, flow).goes_in())
  if missing.sum(Drop.units) <= stray_units { return none }
  missing.last().map(drop => arc_of(drop, flow))
}

fn arc_of(drop: Drop, flow: Arc) -> Arc {
  Arc { ..flow, start: drop.position, velocity: drop.velocity }
}
