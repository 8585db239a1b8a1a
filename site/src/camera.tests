import ./rules/grip { bead_of }
import ./rules/pose { Pose }

type Pixels = Int where 200 <= it <= 3000
type Across = Int where -45 <= it <= 45
type Up = Int where 27 <= it <= 120
type Degrees = Int where -111 <= it <= 111

test "on any stage, a held jar and its bead are in view however it's tipped" (
  width: Pixels,
  height: Pixels,
  x: Across,
  y: Up,
  tilt: Degrees,
) {
  place = Pose { mouth: xy(F64(x), F64(y)), tilt: F64(tilt).to_radians() }
  camera = Camera.framing(F64(width), F64(height), [place.mouth])
  for point in place.corners() + [bead_of(place)] {
    pixel = camera.to_screen(point)
    expect 0.0 < pixel.x < F64(width) and 0.0 < pixel.y < F64(height)
  }
}
