// The two painted jars, seen from a little above. Their near sides are cut away between the rim and
// the foot, to show the chocolate. Only the outside is painted, so that the inside looks hollow.
import browser
import math { pi, tau }
import ./brush { Pen, cream, ink }
import ../rules/glaze { Glaze }
import ../rules/pose { Pose }
import ../rules/shape { Shape }
import ../rules/space { Vector, xy }

const radius = Shape.jar.radius
const outer_radius = Shape.jar.outer_radius()
const depth = Shape.jar.depth
const height = Shape.jar.height

// A ring around a jar is drawn this far above its level at the back, and as far below in front.
pub const sag = 1.3

// How deep the band is that's left of the near side, under the rim.
const collar = 1.25

const gold = "#f0b455"

table slip(glaze: Glaze) -> Str {
  :red  => "#b8401f"
  :blue => "#22808e"
}

table lining(glaze: Glaze) -> Str {
  :red  => "#e47c52"
  :blue => "#7cc4c4"
}

// This is never brown, which would pass for chocolate.
table shade(glaze: Glaze) -> Str {
  :red  => "#561a28"
  :blue => "#0c3448"
}

// All but the near rim, which goes in front of the stream.
pub fn draw(pen: Pen, glaze: Glaze, pose: Pose) {
  pen.save()
  brush.enter_jar(pen, pose)
  draw_inside(pen, glaze)
  draw_walls(pen, glaze)
  draw_foot_band(pen, glaze)
  pen.restore()
}

pub fn draw_near_rim(pen: Pen, glaze: Glaze, pose: Pose) {
  pen.save()
  brush.enter_jar(pen, pose)
  pen.begin_path()
  pen.ellipse(0, 0, radius, sag, 0, pi, tau)
  pen.ellipse(0, -collar, radius, sag, 0, tau, pi, counterclockwise: true)
  brush.fill(pen, slip(glaze))
  for y in [0.0, -collar] {
    pen.begin_path()
    pen.ellipse(0, y, radius, sag, 0, pi, tau)
    brush.stroke(pen, ink, 0.2)
  }

  pen.begin_path()
  for stud in -5..=5 {
    angle = 0.23 * F64(stud)
    brush.add_circle(pen, xy(radius * angle.sin(), -sag * angle.cos() - collar / 2.0), 0.28)
  }

  brush.fill(pen, cream)
  pen.restore()
}

// Adds the inside of a jar or the cup to the path, in its own coordinates.
pub fn add_hollow(pen: Pen, shape: Shape) {
  pen.round_rect(-shape.radius, -shape.depth, 2.0 * shape.radius, shape.depth, [0.9, 0.9, 0.0, 0.0])
}

fn draw_inside(pen: Pen, glaze: Glaze) {
  pen.save()
  pen.begin_path()
  pen.ellipse(0, 0, outer_radius, sag + 0.5, 0, 0, pi)
  brush.fill(pen, slip(glaze))
  brush.stroke(pen, ink, 0.22)

  pen.begin_path()
  pen.ellipse(0, 0, radius, sag, 0, 0, pi)
  pen.line_to(-radius, -depth)
  pen.line_to(radius, -depth)
  pen.close_path()
  brush.fill(pen, lining(glaze))
  brush.stroke(pen, ink, 0.18)
  pen.clip()
  shade_inside(pen, shade(glaze))
  pen.restore()
}

fn shade_inside(pen: Pen, dark: Str) {
  // The potter's coils curve away along the far wall, down to the round of the bottom.
  for coil in 1..=6 {
    pen.begin_path()
    pen.ellipse(0, -2.7 * F64(coil), radius, sag, 0, 0, pi)
    brush.stroke(pen, "{dark}14", 0.3)
  }

  brush.oval(pen, xy(0.0, -depth), xy(radius, sag + 0.3), "{dark}48")

  // The light is from the left, so in a hollow it's the left side that's in shadow.
  across = ["{dark}c8", "{dark}70", "{dark}28", "{dark}00", "{dark}08", "{dark}70"]
  brush.blend(pen, xy(-radius, 0.0), xy(radius, 0.0), across)
  pen.fill_rect(-radius, -depth, 2.0 * radius, depth + sag)
  brush.blend(pen, xy(0.0, sag), xy(0.0, -depth), ["{dark}70", "{dark}10", "{dark}10", "{dark}50"])
  pen.fill_rect(-radius, -depth, 2.0 * radius, depth + sag)
}

fn draw_walls(pen: Pen, glaze: Glaze) {
  pen.begin_path()
  pen.move_to(-radius, 0)
  pen.line_to(-outer_radius, 0)
  pen.ellipse(0, -height, outer_radius, sag, 0, pi, tau)
  pen.line_to(outer_radius, 0)
  pen.line_to(radius, 0)
  pen.arc_to(radius, -depth, 0, -depth, 0.9)
  pen.arc_to(-radius, -depth, -radius, 0, 0.9)
  brush.fill(pen, slip(glaze))
  pen.line_to(-radius, -collar)
  brush.stroke(pen, ink, 0.22)

  for side in [-1.0, 1.0] {
    for row in 0..8 {
      center = xy(side * (radius + Shape.jar.wall / 2.0), -1.7 - 2.15 * F64(row))
      if glaze == :red { draw_jaguar_spot(pen, center) } else { draw_petal(pen, center, row) }
    }
  }
}

fn draw_foot_band(pen: Pen, glaze: Glaze) {
  pen.save()
  pen.begin_path()
  pen.move_to(outer_radius, -depth - 0.45)
  pen.line_to(-outer_radius, -depth - 0.45)
  pen.ellipse(0, -height + 0.3, outer_radius, sag - 0.1, 0, pi, tau)
  pen.close_path()
  brush.fill(pen, cream)
  brush.stroke(pen, ink, 0.16)
  pen.clip()
  pen.begin_path()
  for repeat in -3..3 {
    brush.add_fret(pen, xy(F64(repeat) * 2.8, -depth - 2.1), 1.4)
  }

  brush.stroke(pen, slip(glaze), 0.2)
  pen.restore()
}

fn draw_jaguar_spot(pen: Pen, center: Vector) {
  brush.disc(pen, center, 0.38, gold)
  brush.disc(pen, center, 0.15, ink)
}

fn draw_petal(pen: Pen, center: Vector, row: Int) {
  if row % 2 == 0 {
    brush.oval(pen, center, xy(0.3, 0.7), cream)
  } else {
    brush.disc(pen, center, 0.28, gold)
  }
}
