// A record of the latest pours, and of the best head so far.
import ./glaze { Glaze }
import ./kitchen { Kitchen, Report }
import ./space { ticks_per_second }

const pours_kept = 4

// After a pause of this many ticks, more from the same jar counts as another pour.
const longest_pause = 3 * ticks_per_second

pub data Pour {
  key number: Int,
  from: Glaze,
  last_tick: Int,
  units: Int = 0,

  // The height of the lip, added up over every unit that crossed it.
  total_height: F64 = 0.0,

  whipped: Int = 0,
  spilled: Int = 0,
}

pub fn Pour.mean_height(self) -> F64 { @total_height / F64(max(@units, 1)) }

// `pours` has the newest first.
pub type Journal { pub readonly pours: List<Pour> = [], pub readonly most_froth: Size = 0 }

pub fn Journal.new() -> Journal { Journal {} }

// Only the held jar can begin a pour, so a head that slumps off the standing one doesn't.
pub fn Journal.record(edit self, kitchen: Kitchen, report: Report, held: Glaze?) {
  @most_froth = max(@most_froth, kitchen.head_units())
  if held is some(glaze) and report.poured.any(drop => drop.source == glaze) {
    @begin_if_new(glaze, kitchen.ticks)
  }

  if @pours.is_empty() { return }
  edit pour = @pours[0]
  for drop in report.poured {
    if drop.source != pour.from { continue }
    pour.units += drop.units()
    pour.total_height += F64(drop.units()) * kitchen.jar(pour.from).lip().y
    pour.last_tick = kitchen.ticks
  }

  for landing in report.landings {
    pour.whipped += landing.whipped
    if landing.jar is none { pour.spilled += landing.portion.units() }
  }
}

fn Journal.begin_if_new(edit self, from: Glaze, now: Int) {
  if @pours.first() is some(last) and last.from == from and now - last.last_tick <= longest_pause {
    return
  }

  number = (@pours.first()?.number else 0) + 1
  @pours.insert(0, Pour { number, from, last_tick: now })
  @pours.truncate(pours_kept)
}
