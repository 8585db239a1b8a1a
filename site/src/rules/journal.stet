// A record of the latest pours, and of the best head so far.
import ./glaze { Glaze }
import ./kitchen { Kitchen, Report }
import ./laws { spilled_by, whipped_by }

const pours_kept = 4

pub data Pour {
  key number: Int,
  from: Glaze,
  units: Int = 0,

  // The height of the lip, added up over every unit that crossed it.
  total_height: F64 = 0.0,

  whipped: Int = 0,
  spilled: Int = 0,
}

pub fn Pour.mean_height(self) -> F64 { @total_height / F64(max(@units, 1)) }

pub type Journal { pub readonly pours: List<Pour> = [], pub readonly most_froth: Size = 0 }
  // The newest is first, and no pour is listed twice.
  claim every later in 0..@pours.size {
    every earlier in 0..later { @pours[earlier].number > @pours[later].number }
  }

pub fn Journal.new() -> Journal { Journal {} }

pub fn Journal.record(edit self, kitchen: Kitchen, report: Report) {
  @most_froth = max(@most_froth, kitchen.head_units())
  for drop in report.poured {
    if drop.pour is some(number) and drop.source?.glaze() is some(from) {
      @begin_if_new(number, from)
    }
  }

  for edit pour in @pours { pour.record(kitchen, report) }
}

fn Journal.begin_if_new(edit self, number: Int, from: Glaze) {
  if @pours.first() is some(newest) and number <= newest.number { return }
  @pours.insert(0, Pour { number, from })
  @pours.truncate(pours_kept)
}

fn Pour.record(edit self, kitchen: Kitchen, report: Report) {
  // A pour gains the froth and the spills of its own landings, and of no others.
  spec own = report.landings.filter(landing => landing.pour == old @number)
  claim @whipped == old @whipped + whipped_by(own) and @spilled == old @spilled + spilled_by(own)
  claim @number == old @number

  for drop in report.poured {
    if drop.pour != @number or drop.source != @from.vessel { continue }
    @units += drop.units()
    @total_height += F64(drop.units()) * kitchen.jar(@from).lip().y
  }

  for landing in report.landings {
    if landing.pour != @number { continue }
    @whipped += landing.whipped
    if landing.vessel is none { @spilled += landing.portion.units() }
  }
}
