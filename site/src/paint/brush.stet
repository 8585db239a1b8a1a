// Small strokes that every picture uses. They all work in the room's centimeters.
import browser
import math { tau }
import ../camera { Camera }
import ../rules/pose { Pose }
import ../rules/space { Vector, xy }

pub type Pen = CanvasRenderingContext2D

pub const ink = "#38190f"
pub const cream = "#f6e6c2"

// Sizes a canvas to the camera, wipes it, and sets its pen to draw in the room.
pub fn begin(pen: Pen, camera: Camera) {
  density = min(window.device_pixel_ratio, 2.0)
  width = (camera.width * density).round().to_int_clamped(1, 16_000)
  height = (camera.height * density).round().to_int_clamped(1, 16_000)
  if pen.canvas.width != width { pen.canvas.width = width }
  if pen.canvas.height != height { pen.canvas.height = height }
  pen.reset_transform()
  pen.clear_rect(0, 0, width, height)

  origin = camera.to_screen(xy(0.0, 0.0)) * density
  pen.set_transform(camera.scale * density, 0, 0, -camera.scale * density, origin.x, origin.y)
  pen.line_cap = :round
  pen.line_join = :round
}

// Draws with the origin moved to `origin`, and everything turned clockwise by `angle`.
pub fn placed(pen: Pen, origin: Vector, angle: F64, draw: fn()) {
  pen.save()
  pen.translate(origin.x, origin.y)
  pen.rotate(-angle)
  draw()
  pen.restore()
}

// Moves the origin to the middle of a jar's mouth, with y pointing out of it.
pub fn enter_jar(pen: Pen, pose: Pose) {
  origin = pose.to_room(xy(0.0, 0.0))
  pen.translate(origin.x, origin.y)
  pen.rotate(-pose.tilt)
}

// Undoes `enter_jar`, but keeps any clip that has been set since.
pub fn leave_jar(pen: Pen, pose: Pose) {
  origin = pose.to_room(xy(0.0, 0.0))
  pen.rotate(pose.tilt)
  pen.translate(-origin.x, -origin.y)
}

// Adds a circle to the path, so that many can be filled at once.
pub fn add_circle(pen: Pen, center: Vector, radius: F64) {
  if radius <= 0.0 { return }
  pen.move_to(center.x + radius, center.y)
  pen.arc(center.x, center.y, radius, 0, tau)
}

pub fn add_line(pen: Pen, points: [Vector]) {
  for i, point in points {
    if i == 0 { pen.move_to(point.x, point.y) } else { pen.line_to(point.x, point.y) }
  }
}

pub fn fill(pen: Pen, color: Str) {
  pen.fill_style = color
  pen.fill()
}

pub fn stroke(pen: Pen, color: Str, width: F64) {
  pen.stroke_style = color
  pen.line_width = width
  pen.stroke()
}

pub fn disc(pen: Pen, center: Vector, radius: F64, color: Str) {
  pen.begin_path()
  add_circle(pen, center, radius)
  fill(pen, color)
}

pub fn oval(pen: Pen, center: Vector, radii: Vector, color: Str) {
  pen.begin_path()
  pen.ellipse(center.x, center.y, radii.x, radii.y, 0, 0, tau)
  fill(pen, color)
}

// `outline` is a path as SVG writes it.
pub fn shape(pen: Pen, outline: Str, color: Str, line_color: Str, line_width: F64 = 0.17) {
  path = Path2D(outline)
  pen.fill_style = color
  pen.fill(path)
  pen.stroke_style = line_color
  pen.line_width = line_width
  pen.stroke(path)
}

pub fn line(pen: Pen, points: [Vector], color: Str, width: F64) {
  pen.begin_path()
  add_line(pen, points)
  stroke(pen, color, width)
}

// A level stripe that reaches `reach` to each side.
pub fn band(pen: Pen, reach: F64, bottom: F64, top: F64, color: Str) {
  pen.fill_style = color
  pen.fill_rect(-reach, bottom, 2.0 * reach, top - bottom)
}

// Sets the fill to colors that are evenly spaced along a line.
pub fn blend(pen: Pen, from: Vector, to: Vector, colors: [Str]) {
  gradient = pen.create_linear_gradient(from.x, from.y, to.x, to.y)
  for i, color in colors {
    gradient.add_color_stop(F64(i) / F64(colors.size - 1), color)
  }

  pen.fill_style = gradient
}

// Adds one repeat of a stepped fret, `size` high and twice as wide, from its bottom left corner.
pub fn add_fret(pen: Pen, corner: Vector, size: F64) {
  steps = [
    (0, 0), (1, 0), (1, 1), (2, 1), (2, 2), (3, 2), (3, 4), (7, 4), (7, 1), (5, 1), (5, 2), (6, 2),
    (6, 3), (4, 3), (4, 0), (8, 0),
  ]

  add_line(pen, steps.map(((x, y)) => corner + xy(F64(x), F64(y)) * (size / 4.0)))
}
