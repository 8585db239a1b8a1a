// A feast, from the moment that the guests are called.
import ./contents { Portion }
import ./guest { Guest, Remark }
import ./outcome { Outcome }
import ./space { ticks_per_second }

// Once more than this is spilled or served, there's too little left to please anyone.
const most_gone = 6800

// Without this, a double click would give the next guest the few drops that had fallen since.
const pause_after_serving = 1s

// `cups` has a place for each guest, in their order. `chosen` is whoever has been picked for the
// next cup. The call and the end are timed in the kitchen's ticks. `served_at` is by the person's
// clock, since ticks only come a frame at a time, and fall behind on a slow device.
pub type Feast {
  pub readonly cups: [Portion?; 5] = [none; 5],
  pub readonly served_at: [MonotonicTime?; 5] = [none; 5],
  chosen: Guest? = none,
  pub readonly called_at: Int,
  pub readonly ended_at: Int? = none,
}
  claim if @chosen is some(guest) { @cups[Int(guest)] is none }

  // Every cup has its time, and no two are less than a second apart.
  claim every i in 0..5 { (@cups[i] is none) == (@served_at[i] is none) }
  claim every i in 0..5 {
    every j in 0..i {
      if @served_at[i] is some(one) and @served_at[j] is some(other) {
        one - other >= 1s or other - one >= 1s
      }
    }
  }

pub fn Feast.new(now: Int) -> Feast { Feast { called_at: now } }

pub fn Feast.is_over(self) -> Bool { @ended_at is not none }

pub spec fn Feast.served(self) -> Int { @cups.sum(cup => cup?.units() else 0) }

pub fn Feast.count_served(self) -> Int {
  claim result == @served()

  @cups.sum(cup => cup?.units() else 0)
}

pub fn Feast.waiting(self) -> Guest? {
  if @is_over() { return none }
  if @chosen is some(guest) { return guest }
  Guest.all.first_where(guest => @cup_of(guest) is none)
}

pub fn Feast.can_choose(self, guest: Guest) -> Bool { not @is_over() and @cup_of(guest) is none }

pub fn Feast.choose(edit self, guest: Guest) {
  if @can_choose(guest) { @chosen = guest }
}

pub fn Feast.cup_of(self, guest: Guest) -> Portion? { @cups[Int(guest)] }

pub fn Feast.remark_of(self, guest: Guest) -> Remark? {
  if @cup_of(guest) is some(cup) { return guest.remark_on(cup) }
  if @is_over() { :went_without } else { none }
}

pub fn Feast.outcome(self) -> Outcome? {
  ticks = try @ended_at - @called_at
  Outcome {
    pleased: Guest.all.count(guest => @remark_of(guest) == :pleased),
    seconds: ticks / ticks_per_second,
  }
}

pub fn Feast.has_just_served(self, now: MonotonicTime) -> Bool {
  @served_at.any(time => time is some(served) and now - served < pause_after_serving)
}

pub fn Feast.serve(edit self, cup: Portion, now: MonotonicTime) {
  proved require not @has_just_served(now)

  guest = @waiting() else return
  @cups[Int(guest)] = cup
  @served_at[Int(guest)] = now
  @chosen = none
}

pub fn Feast.end_if_due(edit self, spilled: Int, now: Int) {
  if @is_over() { return }
  if @cups.all(cup => cup is not none) or spilled + @count_served() > most_gone { @ended_at = now }
}
