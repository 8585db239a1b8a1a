// How a finished feast went, and the best so far.
import json { Json }

pub type GuestCount = Int where 0 <= it <= 5

pub data Outcome { pleased: GuestCount, seconds: Size }
Outcome is Json

pub fn Outcome.words(self) -> Text {
  "{@pleased} of 5 pleased, in {@seconds / 60}:{(@seconds % 60).zero_pad(2)}"
}

expect Outcome { pleased: 3, seconds: 102 }.words() == "3 of 5 pleased, in 1:42"
expect Outcome { pleased: 0, seconds: 3605 }.words() == "0 of 5 pleased, in 60:05"

pub type Best { pub readonly feast: Outcome? = none }
  // It never gets worse.
  claim every method {
    if old @feast is some(was) { is_as_good(@feast, was) }
  }

pub Best is Json

pub fn Best.new() -> Best { Best {} }

pub fn Best.consider(edit self, outcome: Outcome) {
  claim is_as_good(@feast, outcome)
  claim @feast == outcome or @feast == old @feast

  if @feast is some(best) and (best.pleased, -best.seconds) >= (outcome.pleased, -outcome.seconds) {
    return
  }

  @feast = outcome
}

spec fn is_as_good(best: Outcome?, other: Outcome) -> Bool {
  kept = best else return false
  kept.pleased > other.pleased or (kept.pleased == other.pleased and kept.seconds <= other.seconds)
}

test "more guests pleased is better, and then less time" {
  var best = Best(), history = List<Outcome?>()
  feasts = [(3, 102), (4, 180), (3, 50), (4, 179)].map(((pleased, seconds)) => Outcome {
    pleased,
    seconds,
  })

  for outcome in feasts {
    best.consider(outcome)
    history.push(best.feast)
  }

  expect history == [feasts[0], feasts[1], feasts[1], feasts[3]]
}
