// The guests, and what each thinks of a cup.
import ./contents { Portion }

pub const units_wanted = 1200

// They come in this order. `head_wanted` is in millimeters.
pub table Guest | label: Str | head_wanted: Size {
  farmer        | "Farmer"   | 10
  weaver        | "Weaver"   | 20
  scribe        | "Scribe"   | 30
  priest        | "Priest"   | 40
  king          | "King"     | 50
}

pub table Remark | words: Str {
  too_little     | "Too little"
  too_flat       | "Too flat"
  pleased        | "Pleased"
  went_without   | "Went without"
}

// The head on a cup, to the nearest millimeter. Whole numbers keep a half from rounding either way.
pub fn head_on(cup: Portion) -> Size {
  claim -5 < 10 * result - cup.froth <= 5

  (cup.froth + 5) / 10
}

pub fn Guest.remark_on(self, cup: Portion) -> Remark {
  // The first guest wants 1 cm and each wants one more, and 95 units of froth show as 1.0 cm.
  spec is_enough = cup.liquid + cup.froth >= 1200
  spec is_frothy = cup.froth >= 95 + 100 * Int(self)
  claim (result == :too_little) == not is_enough
  claim (result == :too_flat) == (is_enough and not is_frothy)
  claim (result == :pleased) == (is_enough and is_frothy)

  if cup.units() < units_wanted { return :too_little }
  if head_on(cup) < @head_wanted { :too_flat } else { :pleased }
}

// Nobody is put off by being given more.
pub proof fn more_never_displeases(guest: Guest, cup: Portion, more: Portion) {
  require more.units() >= cup.units(), more.froth >= cup.froth
  claim if guest.remark_on(cup) == :pleased { guest.remark_on(more) == :pleased }
}

test "the farmer's remark goes by the figures that are shown" {
  (liquid, froth, units, head, remark) = each(
    (1104, 96, 1200, 10, "Pleased"),
    (1106, 94, 1200, 9, "Too flat"),
    (699, 500, 1199, 50, "Too little"),
    (1199, 0, 1199, 0, "Too little"),
  )

  cup = Portion { liquid, froth }
  expect cup.units() == units and head_on(cup) == head
  expect Guest.farmer.remark_on(cup).words == remark
}
