// The view of the room. It starts close to the jars, and pulls back as one is lifted.
import ./rules/space { Vector, xy }

// How many centimeters of floor show in front of the wall.
pub const floor_depth = 9.0

// `width` and `height` are the stage's, in CSS pixels, and `scale` is pixels to the centimeter.
pub data Camera { width: F64, height: F64, scale: F64 }

// A camera that has room for a jar with its mouth at each of `mouths`.
pub fn Camera.framing(width: F64, height: F64, mouths: [Vector]) -> Camera {
  // The view grows a little less than a jar moves. If it kept up, a jar that's held under a still
  // pointer would push the view back, and so itself outward, for ever.
  var tall = 1.0, wide = 1.0
  for mouth in mouths {
    tall = max(tall, 50.0 + 0.92 * mouth.y)
    wide = max(wide, 2.0 * (24.0 + 0.92 * max(mouth.x.abs(), 15.0)))
  }

  Camera { width, height, scale: min(height / tall, width / wide) }
}

// Zooms part of the way to `goal`. A change of size is followed at once.
pub fn Camera.toward(self, goal: Camera, seconds: F64) -> Camera {
  is_resized = @width != goal.width or @height != goal.height
  if is_resized or @scale.is_near(goal.scale, 0.002) { return goal }
  Camera { ..goal, scale: goal.scale + (@scale - goal.scale) * (-9.0 * seconds).exp() }
}

pub fn Camera.to_screen(self, point: Vector) -> Vector {
  xy(@width / 2.0 + point.x * @scale, @height - (point.y + floor_depth) * @scale)
}

pub fn Camera.to_room(self, pixel: Vector) -> Vector {
  xy((pixel.x - @width / 2.0) / @scale, (@height - pixel.y) / @scale - floor_depth)
}

// The top right corner of the view, in the room.
pub fn Camera.corner(self) -> Vector { @to_room(xy(@width, 0.0)) }

test "the floor is at the bottom, and its middle is in the middle" {
  camera = Camera { width: 800.0, height: 600.0, scale: 10.0 }
  expect camera.to_screen(xy(5.0, 1.0)) == xy(450.0, 500.0)
  expect camera.to_room(xy(450.0, 500.0)) == xy(5.0, 1.0)
}

test "a jar is in view with room to tip it, wherever it is" {
  (width, height) = each((390.0, 480.0), (1500.0, 700.0))
  mouth = xy(each(-45.0, 0.0, 45.0), each(20.6, 70.0, 120.0))
  corner = Camera.framing(width, height, [mouth]).corner()
  expect corner.x > mouth.x.abs() + 14.0 and corner.y > mouth.y + 30.0
}
