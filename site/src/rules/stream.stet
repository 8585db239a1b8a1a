// Everything that's in the air, oldest first.
import ./contents { Portion }
import ./drop { Drop }
import ./luck { Purpose }

pub spec fn units(drops: [Drop]) -> Int {
  drops.sum(drop => drop.portion.liquid + drop.portion.froth)
}

pub spec fn froth(drops: [Drop]) -> Int { drops.sum(drop => drop.portion.froth) }

pub spec fn units_from(pour: Int?, drops: [Drop]) -> Int {
  drops.sum(drop => if drop.pour == pour { drop.portion.liquid + drop.portion.froth } else { 0 })
}

// Lets every drop fall for a tick. A thread that pinches off may be drawn into the bead ahead of
// it, which gives beads of uneven sizes with gaps between them.
pub fn fall(drops: [Drop], time: F64) -> List<Drop> {
  claim units(result) == units(drops) and froth(result) == froth(drops)
  claim every pour: Int? { units_from(pour, result) == units_from(pour, drops) }

  var fallen = List<Drop>()
  for drop in drops {
    var next = copy drop
    next.fall(time)
    has_pinched_off = drop.form == :thread and next.form == :bead
    if has_pinched_off and fallen.last() is some(ahead) and is_drawn_into(next, ahead) {
      fallen[fallen.size - 1].portion = joined(ahead.portion, next.portion)
    } else {
      fallen.push(next)
    }
  }

  fallen
}

fn is_drawn_into(bead: Drop, ahead: Drop) -> Bool {
  ahead.form == :bead
    and ahead.pour == bead.pour
    and (ahead.position - bead.position).length() < 4.5
    and Purpose.beads_joining.chance(bead.born) < 0.65
}

fn joined(a: Portion, b: Portion) -> Portion {
  Portion { liquid: a.liquid + b.liquid, froth: a.froth + b.froth }
}
