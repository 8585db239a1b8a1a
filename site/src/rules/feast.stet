// A feast, from the moment that the guests are called.
import ./contents { Portion }
import ./guest { Guest, Remark }
import ./outcome { Outcome }
import ./space { ticks_per_second }

// Once more than this is spilled or served, there's too little left to please anyone.
const most_gone = 6800

// Without this, a double click would give the next guest the few drops that had fallen since.
const pause_after_serving = 1s

// `time` is by the person's clock, and not in the kitchen's ticks. Those only come a frame at a
// time, and fall behind on a slow device.
pub data ServedCup { portion: Portion, time: MonotonicTime }

// `cups` has a place for each guest, in their order. `chosen` is whoever has been picked for the
// next cup.
pub type Feast {
  pub readonly cups: [ServedCup?; 5] = [none; 5],
  chosen: Guest? = none,
  pub readonly call_tick: Int,
  pub readonly end_tick: Int? = none,
}
  claim if @chosen is some(guest) { @cups[Int(guest)] is none }

  // No two cups are less than a second apart.
  claim every i in 0..5 {
    every j in 0..i {
      if @cups[i] is some(one) and @cups[j] is some(other) {
        one.time - other.time >= 1s or other.time - one.time >= 1s
      }
    }
  }

pub fn Feast.new(tick: Int) -> Feast { Feast { call_tick: tick } }

pub fn Feast.is_over(self) -> Bool { @end_tick is not none }

pub spec fn Feast.served(self) -> Int { @cups.sum(cup => cup?.portion.units() else 0) }

pub fn Feast.count_served(self) -> Int {
  claim result == @served()

  @cups.sum(cup => cup?.portion.units() else 0)
}

pub fn Feast.waiting(self) -> Guest? {
  if @is_over() { return none }
  if @chosen is some(guest) { return guest }
  Guest.all.first_where(guest => @cup_of(guest) is none)
}

pub fn Feast.can_choose(self, guest: Guest) -> Bool { not @is_over() and @cup_of(guest) is none }

pub fn Feast.choose(edit self, guest: Guest) {
  if @can_choose(guest) { @chosen = guest }
}

pub fn Feast.cup_of(self, guest: Guest) -> Portion? { @cups[Int(guest)]?.portion }

pub fn Feast.remark_of(self, guest: Guest) -> Remark? {
  if @cup_of(guest) is some(cup) { return guest.remark_on(cup) }
  if @is_over() { :went_without } else { none }
}

pub fn Feast.outcome(self) -> Outcome? {
  ticks = try @end_tick - @call_tick
  Outcome {
    pleased: Guest.all.count(guest => @remark_of(guest) == :pleased),
    seconds: ticks / ticks_per_second,
  }
}

pub fn Feast.has_just_served(self, time: MonotonicTime) -> Bool {
  @cups.any(cup => cup is some(served) and time - served.time < pause_after_serving)
}

pub fn Feast.serve(edit self, portion: Portion, time: MonotonicTime) {
  proved require not @has_just_served(time)

  guest = @waiting() else return
  @cups[Int(guest)] = ServedCup { portion, time }
  @chosen = none
}

pub fn Feast.end_if_due(edit self, spilled: Int, tick: Int) {
  if @is_over() { return }
  if @cups.all(cup => cup is not none) or spilled + @count_served() > most_gone { @end_tick = tick }
}
