// Where the surface of the chocolate is, in a jar that leans.
//
// A jar's *lean* is the angle between its mouth and that surface, which is its tilt and its slosh
// together. Each level here is measured from the lower lip, and is negative below that.
import ./contents { Contents }
import ./shape { Shape }

// The units of liquid in a square centimeter of the cross section.
const units_per_area = 40.0

// Froth takes up this many times the room of the liquid that it was made from.
const froth_swell = 4.0

// Froth is stiff enough to stand this far above the rim of an upright jar.
const tallest_crown = 4.0

pub fn liquid_level(contents: Contents, lean: F64, shape: Shape = :jar) -> F64 {
  area = F64(contents.liquid) / units_per_area

  // Only the cup is small enough to be overfilled. The excess stands above its rim until it runs
  // off.
  excess = max(area / (2.0 * shape.radius) - shape.depth, 0.0)
  level(area, shape.radius, shape.depth, lean) + excess
}

// The top of the froth. Above the rim it keeps the jar's shape, as if the walls went on.
pub fn froth_level(contents: Contents, lean: F64, shape: Shape = :jar) -> F64 {
  area = (F64(contents.liquid) + F64(contents.froth) * froth_swell) / units_per_area
  collar = 2.0 * crown(lean)
  top = level(area, shape.radius, shape.depth + collar, lean) + collar * lean.cos()
  max(top, liquid_level(contents, lean, shape: shape))
}

// How far above the lip froth can stand without sliding off.
pub fn crown(lean: F64) -> F64 { tallest_crown * max(lean.cos(), 0.0) }

// How thick a head this much froth makes in an upright jar.
pub fn head_thickness(froth: Size, shape: Shape = :jar) -> F64 {
  F64(froth) * froth_swell / units_per_area / (2.0 * shape.radius)
}

pub fn head_millimeters(froth: Size) -> Size {
  (10.0 * head_thickness(froth)).round().to_int_clamped(0, 10_000)
}

// As a leaning rectangle fills, the wet part is a triangle, then a trapezoid, and at last all but
// a triangle.
fn level(area: F64, radius: F64, length: F64, lean: F64) -> F64 {
  share = min(area / (2.0 * radius * length), 1.0)
  bottom_rise = 2.0 * radius * lean.sin().abs()
  wall_rise = length * lean.cos().abs()
  (short, long) = (min(bottom_rise, wall_rise), max(bottom_rise, wall_rise))
  triangle_share = short / (2.0 * long)

  above_lowest_corner = if share < triangle_share {
    (2.0 * share * short * long).sqrt()
  } else if share <= 1.0 - triangle_share {
    share * long + short / 2.0
  } else {
    short + long - (2.0 * (1.0 - share) * short * long).sqrt()
  }

  // Once the jar leans past level, the lip itself is the lowest corner.
  above_lowest_corner - max(length * lean.cos(), 0.0)
}
