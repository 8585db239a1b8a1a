// The wall and the floor, which only need painting when the camera moves.
import browser
import ./brush { Pen }
import ../camera { Camera, floor_depth }
import ../rules/space { xy }

// The wall meets the floor a little way behind the jars, and so a little above their feet.
const skirting = 4.0

pub fn draw(pen: Pen, camera: Camera) {
  brush.begin(pen, camera)
  corner = camera.corner()
  brush.blend(pen, xy(0.0, 0.0), xy(0.0, 150.0), ["#e9c995", "#f5e2b8", "#efd6a4"])
  pen.fill_rect(-corner.x, 0, 2.0 * corner.x, corner.y)
  brush.blend(pen, xy(0.0, skirting), xy(0.0, -floor_depth), ["#a8703f", "#cf9f63", "#d8ac70"])
  pen.fill_rect(-corner.x, -floor_depth, 2.0 * corner.x, floor_depth + skirting)
}
