// Someone who gives a feast, for the tests of the cup, the guests and their hints.
import ./hand { Hand }
import ./journal { Journal }
import ./kitchen { Kitchen }
import ./space { ticks_per_second }

pub data Host { hand: Hand = Hand(), kitchen: Kitchen = Kitchen(), journal: Journal = Journal() }

pub fn Host.new() -> Host {
  var host = Host {}
  host.kitchen.call_guests()
  host
}

pub fn Host.run(edit self, ticks: Int) {
  for _ in 0..ticks {
    report = @kitchen.step(@hand.step(@kitchen))
    @journal.record(@kitchen, report)
  }
}

pub fn Host.lift_to(edit self, height: F64) { @hand.lift_to(@kitchen, height) }

pub fn Host.start_filling(edit self) { @hand.start_filling(@kitchen) }

// The host's clock keeps time with the kitchen's.
pub fn Host.serve(edit self) {
  @kitchen.serve(MonotonicTime.distant_past() + 1s * @kitchen.ticks / ticks_per_second)
}

pub fn Host.pour_across(edit self) {
  @hand.start_pouring(@kitchen)
  while @hand.is_pouring() { @run(1) }
}

// Fills the cup until it shows `units` or the jar is empty, and leaves the stream running.
pub fn Host.fill_to(edit self, units: Int) {
  @start_filling()
  while @hand.is_filling() and @kitchen.cup.units() < units { @run(1) }
}
