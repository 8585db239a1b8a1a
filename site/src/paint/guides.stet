// The marks that help with a held jar: the bead that tips it, and where its stream would land.
import browser
import ./brush { Pen, ink }
import ../rules/grip { bead_of }
import ../rules/pose { Pose, steepest_tilt }
import ../rules/space { Vector, xy }

const jade = "#2f9e6b"

// `pixel` is a pixel's size in centimeters, by which the bead stays easy to hit from afar.
pub fn draw_bead(pen: Pen, jar: Pose, pixel: F64) {
  track = List.filled_by(41, step => {
    bead_of(Pose { ..jar, tilt: steepest_tilt * F64(step - 20) / 20.0 })
  })

  dotted(pen, track, "#2f9e6b70", pixel)

  bead = bead_of(jar)
  size = max(1.7, 12.0 * pixel)
  brush.line(pen, [jar.to_room(xy(0.0, -pose.height)), bead], "#8a5a2b", 0.45)
  brush.disc(pen, bead, size * 1.5, "#2f9e6b30")
  brush.disc(pen, bead, size, jade)
  brush.stroke(pen, ink, 0.22)
  brush.placed(pen, bead, jar.tilt, () => {
    for side in [-size, size] {
      arrow = [xy(0.25, 0.32), xy(0.58, 0.0), xy(0.25, -0.32)]
      brush.line(pen, arrow.map(point => point * side), "#eafff2", size * 0.16)
    }
  })
}

fn dotted(pen: Pen, points: [Vector], color: Str, pixel: F64) {
  pen.set_line_dash([0.0, 9.0 * pixel])
  brush.line(pen, points, color, 3.0 * pixel)
  pen.set_line_dash(List<F64>())
}
