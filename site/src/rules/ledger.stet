// The ledger's figures.
part of kitchen

// Where the batch is. The first two are liquid, and `froth` is the head on both jars.
pub data Tally {
  red: Int,
  blue: Int,
  froth: Int,
  falling: Int,
  spilled: Int,
  cup: Int = 0,
  served: Int = 0,
}

pub fn Kitchen.tally(self) -> Tally {
  claim result.red
      + result.blue
      + result.froth
      + result.falling
      + result.spilled
      + result.cup
      + result.served
    == batch
  claim result.red == @vessels.red.contents.liquid and result.blue == @vessels.blue.contents.liquid
  claim result.falling == stream.units(@drops) and result.spilled == @floor.units()
  claim result.cup == @vessels.cup.contents.liquid + @vessels.cup.contents.froth
    and result.served == @served()

  Tally {
    red: @vessels.red.contents.liquid,
    blue: @vessels.blue.contents.liquid,
    froth: @head_units(),
    falling: @drops.sum(drop => drop.portion.liquid + drop.portion.froth),
    spilled: @floor.count_units(),
    cup: @vessels.cup.units(),
    served: @feast?.count_served() else 0,
  }
}
