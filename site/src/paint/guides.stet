// The marks that help with a jar: the bead that tips it, its aim, and its height on the wall.
// In each function, `pixel` is a pixel's size in centimeters, so a mark keeps its size on screen.
import browser
import ./brush { Pen, cream, ink }
import ./gauge
import ./pottery
import ../rules/aim { Arc }
import ../rules/grip { bead_of }
import ../rules/guide { Guide, guide_for }
import ../rules/hand { Hand }
import ../rules/hint { Hint }
import ../rules/kitchen { Kitchen }
import ../rules/pose { Pose, steepest_tilt }
import ../rules/shape { Shape }
import ../rules/space { Vector, xy }

const jade = "#23885a"
const red = "#a4401f"

pub fn draw(pen: Pen, kitchen: Kitchen, hand: Hand, hint: Hint, pixel: F64) {
  if guide_for(kitchen, hand) is some(shown) { draw_guide(pen, shown, pixel) }
  if hand.grip is some(held) and hand.bead(kitchen) is not none {
    place = kitchen.jar(held.glaze).pose()
    if not hand.is_steered() { draw_track(pen, place, held.tipping_side(), pixel) }
    draw_height(pen, place.mouth.y, pixel)
    draw_bead(pen, place, pixel)
    if hint == :tip {
      label(pen, "Pull to tip", bead_of(place) - xy(0.0, 36.0 * pixel), pixel)
    }
  } else if hand.grip is none and hint == :lift and kitchen.is_home(kitchen.fuller_jar()) {
    far_rim = kitchen.fuller_jar().home().mouth + xy(0.0, pottery.sag)
    label(pen, "↑ Lift me", far_rim + xy(0.0, 28.0 * pixel), pixel)
  }
}

fn draw_guide(pen: Pen, shown: Guide, pixel: F64) {
  color = if shown.is_red() { red } else { jade }
  match shown {
    :miss(arc) => draw_arc(pen, arc, color, pixel)
    :spread(aim) => {
      bottom = if aim.is_true() { end_of(aim.gentle) } else { Shape.jar.height }
      pen.begin_path()
      brush.add_line(pen, points_of(aim.gentle, bottom))
      for point in reverse points_of(aim.heavy, bottom) { pen.line_to(point.x, point.y) }
      brush.fill(pen, "{color}24")
      for arc in [aim.gentle, aim.heavy] { draw_arc(pen, arc, color, pixel) }
    }
  }
}

// An arc ends at the mouth that it goes into, or else on the floor.
fn end_of(arc: Arc) -> F64 { arc.catcher()?.shape.height else 0.0 }

fn draw_arc(pen: Pen, arc: Arc, color: Str, pixel: F64) {
  dotted(pen, points_of(arc, end_of(arc)), color, pixel)
}

// The points crowd toward the start, where the curve is sharpest.
fn points_of(arc: Arc, end: F64) -> List<Vector> {
  List.filled_by(49, step => {
    arc.point_at_height(arc.start.y + (end - arc.start.y) * (F64(step) / 48.0).powi(2))
  })
}

// The bead's path, as it tips the jar toward `side`.
fn draw_track(pen: Pen, jar: Pose, side: F64, pixel: F64) {
  pen.begin_path()
  for step in 0..=20 {
    point = bead_of(Pose { ..jar, tilt: side * steepest_tilt * F64(step) / 20.0 })
    pen.line_to(point.x, point.y)
  }

  brush.stroke(pen, "{jade}38", 9.0 * pixel)
}

fn draw_height(pen: Pen, y: F64, pixel: F64) {
  tip = xy(gauge.x - 0.4, y)
  pen.begin_path()
  brush.add_line(pen, [tip + xy(-13.0, 7.0) * pixel, tip, tip + xy(-13.0, -7.0) * pixel])
  brush.fill(pen, jade)
}

fn draw_bead(pen: Pen, jar: Pose, pixel: F64) {
  bead = bead_of(jar)
  size = max(1.7, 12.0 * pixel)
  brush.line(pen, [jar.to_room(xy(0.0, -Shape.jar.height - pottery.sag)), bead], "#8a5a2b", 0.45)
  brush.disc(pen, bead, size, "#2f9e6b")
  brush.stroke(pen, ink, 0.22)
  brush.disc(pen, bead + xy(-0.12, 0.14) * size, 0.7 * size, "#4fbd88")
  brush.disc(pen, bead + xy(-0.35, 0.38) * size, 0.22 * size, "#e2fff0")
}

fn dotted(pen: Pen, points: [Vector], color: Str, pixel: F64) {
  pen.set_line_dash([0.0, 9.0 * pixel])
  brush.line(pen, points, color, 3.5 * pixel)
  pen.set_line_dash(List<F64>())
}

fn label(pen: Pen, words: Str, center: Vector, pixel: F64) {
  brush.placed(pen, center, 0.0, () => {
    pen.scale(pixel, -pixel)
    pen.font = "600 15px system-ui, sans-serif"
    pen.text_align = :center
    pen.text_baseline = :middle
    half_width = pen.measure_text(words).width / 2.0 + 13.0
    pen.begin_path()
    pen.round_rect(-half_width, -15, 2.0 * half_width, 30, 15)
    brush.fill(pen, ink)
    pen.fill_style = cream
    pen.fill_text(words, 0, 1)
  })
}
