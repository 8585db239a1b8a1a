// What to try next.
import ./contents { Contents }
import ./grip { highest }
import ./guest { Guest, head_on, units_wanted }
import ./guide { Guide, guide_for }
import ./hand { Hand }
import ./kitchen { Kitchen, batch }
import ./surface { head_millimeters }
import ./verdict { verdict_on }

pub table Hint | words: Str {
  lift         | "Drag the full jar up into the air, or just press Pour."
  aim          | "Move the jar until the dotted line falls into the other one."
  tip          | "Now pull the jade bead sideways and up to tip the jar."
  keep_tipping | "Keep tipping, gently. A thin stream breaks into beads."
  missing      | "The stream is missing the jar. Tip back, or aim again."
  raise        | "Raise the jar as it pours. The longer the fall, the more froth."
  at_the_top   | "That's as high as you can reach. Watch the head rise."
  watch        | "The cook pours back and forth, ever higher. Take a jar when you like."
  empty        | "This jar is empty, so take the other one."
  again        | "Pour it back from higher still, before the head drains."
  again_at_top | "Pour it back, before the head drains."
  done         | "That's a head to serve to a king. Call the guests while it stands!"
  all_spilled  | "It's all on the floor. Start over with a fresh batch."
  froth        | "This guest wants more froth. Press Pour, with Height at 120 cm."
  froth_or_aim | "Press Pour, or move the jar until the dotted line falls into the other one."
  fill         | "That should be froth enough. Press Fill the cup, before it drains."
  fill_or_aim  | "Press Fill the cup, or hold the jar low and aim the dotted line into the cup."
  filling      | "Press Fill the cup again when the cup has 1,200 units."
  filled       | "That's enough. Press Fill the cup again to stop, and then Serve."
  serve        | "That's just what this guest wants. Press Serve, while it stands!"
  too_flat     | "The cup has enough, but its head is short. Add froth, or Serve it as it is."
  last_cup     | "The jars are empty. Serve what's in the cup."
  feast_over   | "The feast is over. Start over to call the guests again."
}

pub fn hint_for(kitchen: Kitchen, hand: Hand) -> Hint {
  // These speak of the dotted line and the bead, which are only drawn while the bead hangs free.
  claim if result is :aim | :tip | :froth_or_aim | :fill_or_aim { hand.bead(kitchen) is not none }

  // No hint says to tip while the guide is red, and a stream never misses with only the guide to
  // say so.
  spec drawn = guide_for(kitchen, hand)
  claim if result is :tip | :keep_tipping { not (drawn is some(guide) and guide.is_red()) }
  claim (result == :missing) == (drawn is some(:miss(_)))

  // The first two ask for more height, and the others are for when there's none left.
  claim if result is :raise | :again { hand.shown_height() < 120 }
  claim if result is :at_the_top | :again_at_top { hand.shown_height() >= 120 }

  // Nothing that's served or in the cup is said to be on the floor.
  claim if result == :all_spilled { kitchen.floor.units() == 8000 }

  // A cup that the hint calls right does please.
  claim if result == :serve {
    kitchen.waiting() is some(guest)
      and guest.remark_on(kitchen.cup().contents.portion()) == :pleased
  }

  // These are all the hints that send the person after more froth. None is given while the cup's
  // head, as it's shown, meets the wish of the guest who's waiting.
  claim if result is :froth | :froth_or_aim | :aim | :too_flat | :raise | :again | :again_at_top
      and kitchen.waiting() is some(guest) {
    kitchen.cup().contents.froth < 95 + 100 * Int(guest)
  }

  if kitchen.floor.count_units() == batch { return :all_spilled }
  match hand.mode {
    :by_hand => hint_by_hand(kitchen, hand)
    :pouring(_) => hint_under_pour(kitchen, hand)
    :filling(_) => if kitchen.cup().units() < units_wanted { :filling } else { :filled }
  }
}

fn hint_under_pour(kitchen: Kitchen, hand: Hand) -> Hint {
  if not can_go_higher(hand) { return :at_the_top }
  guest = kitchen.waiting() else return :raise
  if head_lacking(guest, kitchen) > 0 { return :raise }

  // The cup's head is enough, so all that it can lack is units.
  if guest.remark_on(kitchen.cup().contents.portion()) == :pleased { return :serve }
  if kitchen.has_chocolate() { :fill } else { :last_cup }
}

fn hint_by_hand(kitchen: Kitchen, hand: Hand) -> Hint {
  shown = guide_for(kitchen, hand)
  if shown is some(:miss(_)) { return :missing }
  if hint_at_feast(kitchen, hand, shown) is some(advice) { return advice }

  held = hand.grip else return hint_at_rest(kitchen, hand)
  if kitchen.jar(held.glaze).units() == 0 { return :empty }
  if held.is_grounded() or hand.bead(kitchen) is none { return :lift }
  if shown is some(:spread(aim)) and not aim.is_true() { return :aim }
  if held.pose.tilt.abs() < 0.3 { :tip } else { :keep_tipping }
}

fn hint_at_rest(kitchen: Kitchen, hand: Hand) -> Hint {
  match verdict_on(head_millimeters(kitchen.head_units())) {
    :flat => :lift
    :royal => :done
    else => if can_go_higher(hand) { :again } else { :again_at_top }
  }
}

// This is none where the usual hints for pouring by hand will do.
fn hint_at_feast(kitchen: Kitchen, hand: Hand, shown: Guide?) -> Hint? {
  guest = (try kitchen.feast).waiting() else return :feast_over
  remark = guest.remark_on(kitchen.cup().contents.portion())
  if remark == :pleased { return :serve }
  if not kitchen.has_chocolate() { return :last_cup }
  if remark == :too_flat { return :too_flat }

  is_ready =
    has_froth_for(head_lacking(guest, kitchen), kitchen.jar(hand.jar_to_pour(kitchen)).contents)
  if hand.grip is none {
    return if is_ready { :fill } else { :froth }
  }

  if not (try shown).is_red() { return none }
  if is_ready { :fill_or_aim } else { :froth_or_aim }
}

fn can_go_higher(hand: Hand) -> Bool { hand.shown_height() < highest.to_int_clamped() }

// The millimeters by which the cup's head falls short of the guest's wish.
fn head_lacking(guest: Guest, kitchen: Kitchen) -> Int {
  guest.head_wanted - head_on(kitchen.cup().contents.portion())
}

// A rule of thumb, which hint.tests tries: a jar adds a centimeter to the cup's head for each 4% of
// it that's froth, after the first 9%. Froth comes out first, so only the top 5,000 units count.
fn has_froth_for(millimeters: Int, jar: Contents) -> Bool {
  millimeters <= 0 or 1000 * jar.froth >= (90 + 4 * millimeters) * min(jar.units(), 5000)
}
