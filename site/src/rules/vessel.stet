// Whatever chocolate can land in, or run out of.
import ./glaze { Glaze }

pub type Vessel = red | blue | cup

pub fn Vessel.glaze(self) -> Glaze? { Glaze.all.first_where(glaze => glaze.vessel == self) }
