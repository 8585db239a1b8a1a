import ./pose { Pose }
import ./space { side_of, xy }

test "8,000 units stand 12.5 cm deep in an upright jar" {
  expect liquid_level(Contents(8000), 0.0) == 12.5 - 19.0
  expect liquid_level(Contents(0), 0.0) == -19.0
}

test "froth takes four times the room, and can stand above the rim" {
  expect head_thickness(1600) == 10.0
  expect froth_level(Contents(6400, froth: 1600), 0.0).is_near(10.0 + 10.0 - 19.0, 1e-9)
}

test "a full batch reaches the lip at 39 degrees, either way" {
  // It has 6.5 cm to climb, over a radius of 8, and atan(6.5 / 8) is 39.1 degrees.
  for side in [-1.0, 1.0] {
    expect liquid_level(Contents(8000), (side * 39.0).to_radians()) < 0.0
    expect liquid_level(Contents(8000), (side * 39.2).to_radians()) > 0.0
  }
}

type Batch = Int where 0 <= it <= 8000

// The steepest tilt and the steepest slosh come to 169 degrees.
type Degrees = Int where -170 <= it <= 170

// The slow way to measure the liquid: count the 2 mm squares of the jar that lie under a level.
// With a `collar`, the walls go on that far past the rim.
fn units_under(level_above_lip: F64, tilt: F64, collar: F64 = 0.0) -> F64 {
  jar = Pose { mouth: xy(0.0, 0.0), tilt }
  surface_y = jar.lip(side_of(tilt)).y + level_above_lip
  row = (19.0 + collar) / 95.0
  var squares = 0
  for across in 0..80 {
    for down in 0..95 {
      middle = xy(F64(across) * 0.2 - 7.9, collar - (F64(down) + 0.5) * row)
      if jar.to_room(middle).y < surface_y { squares += 1 }
    }
  }

  F64(squares) * 0.2 * row * 40.0
}

test "the level is within a square's width of where counting puts it" (
  liquid: Batch,
  tilt: Degrees,
) {
  lean = F64(tilt).to_radians()
  found = liquid_level(Contents(liquid), lean)
  expect units_under(found - 0.2, lean) <= F64(liquid) <= units_under(found + 0.2, lean)
}

test "the top of the froth is within a square's width of where counting puts it" (
  liquid: Batch,
  froth: Batch,
  tilt: Degrees,
) {
  lean = F64(tilt).to_radians()
  contents = Contents(liquid, froth: froth)
  found = froth_level(contents, lean)
  room_taken = F64(liquid + 4 * froth)
  collar = 8.0 * max(lean.cos(), 0.0)
  expect units_under(found + 0.3, lean, collar: collar)
    >= min(room_taken, 640.0 * (19.0 + collar) - 1.0)

  // The collar would swallow a thin head on running liquid, so that's put at the liquid's level.
  expect units_under(found - 0.3, lean, collar: collar) <= room_taken
    or found == liquid_level(contents, lean)
}

test "froth lies on the liquid, and more of it never lies lower" (
  liquid: Batch,
  froth: Batch,
  tilt: Degrees,
) {
  lean = F64(tilt).to_radians()
  top = froth_level(Contents(liquid, froth: froth), lean)
  expect liquid_level(Contents(liquid), lean) <= top
  expect top <= froth_level(Contents(liquid, froth: froth + 50), lean)
}
