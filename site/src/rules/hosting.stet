// The kitchen at a feast: calling the guests, choosing one and serving the cup.
part of kitchen

pub fn Kitchen.has_cup(self) -> Bool { @feast is not none }

// Someone is waiting for as long as a feast goes on.
pub fn Kitchen.waiting(self) -> Guest? { (try @feast).waiting() }

pub fn Kitchen.outcome(self) -> Outcome? { (try @feast).outcome() }

pub spec fn Kitchen.served(self) -> Int { @feast?.served() else 0 }

// A batch only ever has one feast.
pub fn Kitchen.call_guests(edit self) {
  claim if old @feast is none {
    @feast is some(feast) and (feast.is_over() or feast.waiting() == :farmer)
  } else {
    identical(self, old self)
  }

  if @feast is none { @feast = Feast(@ticks) }
  if edit @feast is some(feast) { feast.end_if_due(@floor.count_units(), @ticks) }
}

pub fn Kitchen.choose(edit self, guest: Guest) {
  claim if old @feast is some(was) and not was.is_over() and was.cup_of(guest) is none {
    @waiting() == guest
  } else {
    identical(self, old self)
  }

  // Nothing changes but whose turn it is.
  claim identical(self, Kitchen { ..old self, feast: @feast })
  claim @feast?.cups == old @feast?.cups and @feast?.end_tick == old @feast?.end_tick

  if edit @feast is some(feast) { feast.choose(guest) }
}

pub fn Kitchen.can_fill(self) -> Bool { @waiting() is not none and @has_chocolate() }

pub fn Kitchen.can_serve(self) -> Bool { @waiting() is not none and @vessels.cup.units() > 0 }

pub fn Kitchen.serve(edit self, time: MonotonicTime) {
  spec is_due =
    old @vessels.cup.units() > 0 and old @feast is some(was) and has_waited_a_second(was, time)

  // The guest who's waiting gets exactly what's in the cup, if there's anything. A press that comes
  // too soon changes nothing, and so doesn't put off the next.
  claim if old @waiting() is some(guest) and is_due {
    @feast is some(feast)
      and feast.cups[Int(guest)]?.time == time
      and feast.cup_of(guest) is some(given)
      and given.liquid == old @vessels.cup.contents.liquid
      and given.froth == old @vessels.cup.contents.froth
      and (every other: Guest {
        other == guest or feast.cup_of(other) == old @feast?.cup_of(other)
      })
      and @served() == old @served() + old @vessels.cup.units()
      and @vessels.cup.units() == 0
  } else {
    identical(self, old self)
  }

  // It's judged by that guest's wish, and a choice only lasts for the one cup.
  claim if old @waiting() is some(guest) and is_due {
    @feast is some(feast)
      and feast.remark_of(guest) == guest.remark_on(old @vessels.cup.contents.portion())
      and is_usual_turn(feast)
  }

  if @can_serve() and edit @feast is some(feast) and not feast.has_just_served(time) {
    feast.serve(@vessels.cup.contents.portion(), time)
    feast.end_if_due(@floor.count_units(), @ticks)
    @vessels.cup = empty_cup()
  }
}

// Only claims read the rest, here and on the Kitchen type.

spec fn has_served_all(feast: Feast) -> Bool {
  every guest: Guest { feast.cup_of(guest) is not none }
}

// Nobody who's still without a cup comes before the guest who's waiting.
spec fn is_usual_turn(feast: Feast) -> Bool {
  guest = feast.waiting() else return true
  every other: Guest {
    if Int(other) < Int(guest) { feast.cup_of(other) is not none }
  }
}

spec fn has_waited_a_second(feast: Feast, time: MonotonicTime) -> Bool {
  every cup in feast.cups {
    if cup is some(served) { time - served.time >= 1s }
  }
}

spec fn keeps_its_past(before: Feast?, after: Feast?) -> Bool {
  was = before else return true
  now = after else return false
  now.call_tick == was.call_tick
    and (if was.is_over() { now.end_tick == was.end_tick })
    and every guest: Guest {
      (was.cup_of(guest) is none or now.cups[Int(guest)] == was.cups[Int(guest)])
        and (was.remark_of(guest) is none or now.remark_of(guest) == was.remark_of(guest))
    }
}
