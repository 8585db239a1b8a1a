// What to try next.
import ./grip { highest }
import ./guide { guide_for }
import ./hand { Hand }
import ./kitchen { Kitchen }
import ./surface { head_millimeters }
import ./verdict { verdict_on }

pub table Hint | words: Str {
  lift         | "Drag the full jar up into the air, or just press Pour."
  aim          | "Move the jar until the dotted line falls into the other one."
  tip          | "Now pull the jade bead sideways and up to tip the jar."
  keep_tipping | "Keep tipping, gently. A thin stream breaks into beads."
  missing      | "The stream is missing the jar. Tip back, or aim again."
  raise        | "Raise the jar as it pours. The longer the fall, the more froth."
  at_the_top   | "That's as high as you can reach. Watch the head rise."
  watch        | "The cook pours back and forth, ever higher. Take a jar when you like."
  empty        | "This jar is empty, so take the other one."
  again        | "Pour it back from higher still, before the head drains."
  again_at_top | "Pour it back, before the head drains."
  done         | "That's a head to serve to a king. Drink it while it stands!"
  all_spilled  | "It's all on the floor. Start over with a fresh batch."
}

pub fn hint_for(kitchen: Kitchen, hand: Hand) -> Hint {
  // These speak of the dotted line and the bead, which are only drawn while the bead hangs free.
  claim if result is :aim | :tip { hand.bead(kitchen) is not none }

  // No hint says to tip while the guide is red, and a stream that's poured by hand never misses
  // with only the guide to say so.
  spec drawn = guide_for(kitchen, hand)
  claim if result is :tip | :keep_tipping { not (drawn is some(guide) and guide.is_red()) }
  claim (result == :missing) == (drawn is some(:miss(_)) and not hand.is_pouring())

  // The first two ask for more height, and the others are for when there's none left.
  claim if result is :raise | :again { hand.shown_height() < 120 }
  claim if result is :at_the_top | :again_at_top { hand.shown_height() >= 120 }

  if not kitchen.has_chocolate() and kitchen.drops.is_empty() { return :all_spilled }

  can_go_higher = hand.shown_height() < highest.to_int_clamped()
  if hand.is_pouring() {
    return if can_go_higher { :raise } else { :at_the_top }
  }

  held = hand.grip else return hint_at_rest(kitchen, can_go_higher)
  if kitchen.jar(held.glaze).units() == 0 { return :empty }
  shown = guide_for(kitchen, hand)
  if shown is some(:miss(_)) { return :missing }
  if held.is_grounded() or hand.bead(kitchen) is none { return :lift }
  if shown is some(:spread(aim)) and not aim.is_true() { return :aim }
  if held.pose.tilt.abs() < 0.3 { :tip } else { :keep_tipping }
}

fn hint_at_rest(kitchen: Kitchen, can_go_higher: Bool) -> Hint {
  match verdict_on(head_millimeters(kitchen.head_units())) {
    :flat => :lift
    :royal => :done
    else => if can_go_higher { :again } else { :again_at_top }
  }
}
