// A feast, from the moment that the guests are called.

pub type Feast { pub readonly ticks: Size = 0 }

pub fn Feast.new() -> Feast { Feast {} }
