// The guests' cup, which is cut away as the jars are. It never moves, so it's drawn in the room.
import browser
import math { pi, tau }
import ./brush { Pen, cream, ink }
import ../rules/shape { Shape }
import ../rules/space { xy }
import ../rules/vessel { cup_x }

const radius = Shape.cup.radius
const outer_radius = Shape.cup.outer_radius()
const left = cup_x - radius
const right = cup_x + radius
const rim = Shape.cup.height
const bottom = rim - Shape.cup.depth

// These are as on a jar, but to the cup's scale.
const sag = 0.8
const collar = 0.7

const slip = "#3c8a4e"
const lining = ["#3f6b52", "#9cc7a0", "#cfe6c4", "#d6ebcb", "#86b590"]

// All but the near rim, which goes in front of the stream.
pub fn draw(pen: Pen) {
  brush.oval(pen, xy(cup_x + 0.5, 0.0), xy(6.8, 1.2), "{ink}40")
  pen.begin_path()
  pen.ellipse(cup_x, rim, outer_radius, sag + 0.35, 0, 0, pi)
  pen.ellipse(cup_x, 0, outer_radius, sag, 0, pi, tau)
  pen.close_path()
  brush.fill(pen, slip)
  brush.stroke(pen, ink, 0.2)

  pen.begin_path()
  pen.ellipse(cup_x, rim, radius, sag, 0, 0, pi)
  pen.arc_to(left, bottom, cup_x, bottom, 0.9)
  pen.arc_to(right, bottom, right, rim, 0.9)
  pen.close_path()
  brush.blend(pen, xy(left, 0.0), xy(right, 0.0), lining)
  pen.fill()
  brush.stroke(pen, ink, 0.16)
  draw_studs(pen, 0.75, 0.28)
}

pub fn draw_near_rim(pen: Pen) {
  pen.begin_path()
  pen.ellipse(cup_x, rim, radius, sag, 0, pi, tau)
  pen.ellipse(cup_x, rim - collar, radius, sag, 0, tau, pi, counterclockwise: true)
  pen.close_path()
  brush.fill(pen, slip)
  brush.stroke(pen, ink, 0.16)
  draw_studs(pen, rim - collar / 2.0, 0.16)
}

fn draw_studs(pen: Pen, y: F64, size: F64) {
  pen.begin_path()
  for stud in -4..=4 {
    angle = 0.28 * F64(stud)
    brush.add_circle(pen, xy(cup_x + radius * angle.sin(), y - sag * angle.cos()), size)
  }

  brush.fill(pen, cream)
}
