// The two painted jars. Their near sides are cut away, to show the chocolate.
import browser
import math { tau }
import ./brush { Pen, cream, ink }
import ../rules/glaze { Glaze }
import ../rules/pose { Pose, depth, height, outer_radius, radius }
import ../rules/space { chance, scatter, xy }

table slip(glaze: Glaze) -> Str {
  :red  => "#c24f2b"
  :blue => "#3c9aa3"
}

table cut_edge(glaze: Glaze) -> Str {
  :red  => "#9e3419"
  :blue => "#22707c"
}

pub fn draw(pen: Pen, glaze: Glaze, pose: Pose) {
  pen.save()
  brush.enter_jar(pen, pose)
  draw_far_side(pen, glaze)
  draw_walls(pen, glaze)
  pen.restore()
}

// Adds the inside of a jar to the path, in the jar's own coordinates.
pub fn add_hollow(pen: Pen) {
  pen.round_rect(-radius, -depth, 2.0 * radius, depth, [0.9, 0.9, 0.0, 0.0])
}

fn draw_far_side(pen: Pen, glaze: Glaze) {
  pen.save()
  pen.begin_path()
  add_hollow(pen)
  pen.clip()
  brush.band(pen, radius, -depth, 0.0, slip(glaze))
  draw_rim_band(pen, glaze)
  if glaze == :red { draw_jaguar_spots(pen) } else { draw_flower(pen) }
  draw_foot_band(pen, glaze)

  // A wash of the jar's own color quiets the pattern, so that a stream stands out against it.
  brush.band(pen, radius, -depth, 0.0, "{slip(glaze)}38")

  // Shading at both sides makes the flat picture into a cylinder.
  shades = ["#1a080099", "#1a080018", "#ffffff14", "#1a080000", "#1a080030", "#1a0800a8"]
  brush.blend(pen, xy(-radius, 0.0), xy(radius, 0.0), shades)
  pen.fill_rect(-radius, -depth, 2.0 * radius, depth)
  pen.restore()
}

// A real vase has its dedication here. These signs only have the look of writing.
fn draw_rim_band(pen: Pen, glaze: Glaze) {
  brush.band(pen, radius, -4.7, -0.6, ink)
  brush.band(pen, radius, -4.45, -0.85, cream)
  for column in -2..=2 {
    brush.placed(pen, xy(F64(column) * 3.3, -2.65), 0.0, () => {
      draw_sign(pen, (column + 2 + Int(glaze)) % 3, cut_edge(glaze))
    })
  }
}

fn draw_sign(pen: Pen, kind: Int, color: Str) {
  pen.begin_path()
  pen.round_rect(-1.35, -1.3, 2.7, 2.6, 0.95)
  brush.stroke(pen, ink, 0.2)
  pen.begin_path()
  match kind {
    0 => {
      for turn in 0..22 {
        point = space.turned_clockwise(xy(0.04 * F64(turn), 0.0), 0.5 * F64(turn))
        pen.line_to(point.x, point.y)
      }
    }
    1 => {
      brush.add_line(pen, [xy(-0.75, -0.6), xy(0.75, -0.6)])
      brush.add_line(pen, [xy(-0.75, -0.15), xy(0.75, -0.15)])
      for x in [-0.55, 0.0, 0.55] { brush.add_circle(pen, xy(x, 0.55), 0.08) }
    }
    else => {
      brush.add_circle(pen, xy(0.0, 0.3), 0.45)
      for x in [-0.5, 0.0, 0.5] { brush.add_line(pen, [xy(x, -0.5), xy(x, -0.95)]) }
    }
  }

  brush.stroke(pen, color, 0.22)
}

fn draw_jaguar_spots(pen: Pen) {
  for spot in 0..18 {
    (column, row) = (spot % 6, spot / 6)
    center = xy(F64(column) * 3.4 - 8.5 + F64(row % 2) * 1.7, -6.8 - F64(row) * 3.1)
    nudge = xy(scatter(spot), scatter(spot + 40)) * 0.3
    brush.placed(pen, center + nudge, tau * chance(spot), () => draw_rosette(pen))
  }
}

fn draw_rosette(pen: Pen) {
  brush.disc(pen, xy(0.0, 0.0), 0.75, "#e59a45")
  for third in 0..3 {
    pen.begin_path()
    pen.arc(0, 0, 0.9, F64(third) * tau / 3.0, F64(third) * tau / 3.0 + 1.2)
    brush.stroke(pen, "#6b2410", 0.42)
  }
}

fn draw_flower(pen: Pen) {
  for x in [-8.0, 0.0, 8.0] {
    for petal in 0..8 {
      brush.placed(pen, xy(x, -9.9), F64(petal) * tau / 8.0, () => {
        is_long = petal % 2 == 1
        length = if is_long { 1.75 } else { 0.8 }
        color = if is_long { cream } else { "#e8b04e" }
        brush.oval(pen, xy(0.0, 2.7), xy(0.6 * length, length), color)
        brush.stroke(pen, ink, 0.18)
      })
    }

    brush.disc(pen, xy(x, -9.9), 1.1, slip(:red))
    brush.stroke(pen, ink, 0.2)
  }
}

fn draw_foot_band(pen: Pen, glaze: Glaze) {
  brush.band(pen, radius, -depth, -15.0, ink)
  brush.band(pen, radius, -depth, -15.25, cream)
  pen.begin_path()
  for repeat in -2..2 { brush.add_fret(pen, xy(F64(repeat) * 4.6, -18.2), 2.3) }
  brush.stroke(pen, cut_edge(glaze), 0.3)
}

fn draw_walls(pen: Pen, glaze: Glaze) {
  pen.begin_path()
  pen.move_to(-radius, 0)
  pen.quadratic_curve_to(-outer_radius, 0.25, -outer_radius, -0.9)
  pen.arc_to(-outer_radius, -height, 0, -height, 1.6)
  pen.arc_to(outer_radius, -height, outer_radius, 0, 1.6)
  pen.line_to(outer_radius, -0.9)
  pen.quadratic_curve_to(outer_radius, 0.25, radius, 0)
  pen.arc_to(radius, -depth, 0, -depth, 0.9)
  pen.arc_to(-radius, -depth, -radius, 0, 0.9)
  pen.close_path()
  brush.fill(pen, cut_edge(glaze))
  brush.stroke(pen, ink, 0.22)
  brush.line(pen, [xy(-radius, 0.0), xy(radius, 0.0)], ink, 0.2)
  brush.line(pen, [xy(-8.6, -1.5), xy(-8.6, -depth + 1.0)], "#ffffff44", 0.25)
}
