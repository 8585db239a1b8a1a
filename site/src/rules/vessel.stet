// Whatever chocolate can land in, or run out of.
import ./glaze { Glaze }

pub type Vessel = red | blue | cup

// The cup stands on the floor, midway between the jars' places.
pub const cup_x = 0.0

pub fn Vessel.glaze(self) -> Glaze? { Glaze.all.first_where(glaze => glaze.vessel == self) }
