// What has been spilled, as puddles along the floor.

// Chocolate that's flung further than this from the middle is counted as landing here.
const farthest_puddle = 150.0

pub data Puddle { x: F64, units: Size }

pub fn Puddle.radius(self) -> F64 { 0.35 + 0.26 * F64(@units).sqrt() }

pub type Floor { pub readonly puddles: List<Puddle> = [] }

pub fn Floor.new() -> Floor { Floor {} }

pub spec fn Floor.units(self) -> Int { @puddles.sum(puddle => puddle.units) }

pub fn Floor.count_units(self) -> Int {
  claim result == @units()

  @puddles.sum(puddle => puddle.units)
}

// A spill joins the puddle that it lands in, or else starts another.
pub fn Floor.spill(edit self, x: F64, units: Size) {
  claim @units() == old @units() + units

  place = x.clamp(-farthest_puddle, farthest_puddle)
  if @puddles.find_where(puddle => (puddle.x - place).abs() <= puddle.radius()) is some(i) {
    @puddles[i].units += units
  } else {
    @puddles.push(Puddle { x: place, units })
  }
}

test "spills that land together make one puddle" {
  var floor = Floor()
  floor.spill(10.0, 100)
  floor.spill(12.0, 5)
  floor.spill(30.0, 1)
  expect floor.puddles == [Puddle { x: 10.0, units: 105 }, Puddle { x: 30.0, units: 1 }]
}
