// The liquid in a jar, and the air that a plunge drags into it.
import browser
import ./brush { Pen }
import ./pottery
import ./tremor { Tremor }
import ../rules/jar { Jar }
import ../rules/luck { chance, scatter }
import ../rules/shape { Shape }
import ../rules/space { Vector, xy }

pub const dark = "#3b1a0e"
pub const body = "#542813"
pub const gloss = "#a9683c"

// The surface is drawn this far to each side, which spans the jar at any tilt.
const reach = 14.0

pub fn draw(pen: Pen, jar: Jar, tremor: Tremor, time: F64) {
  if jar.contents.liquid == 0 { return }
  pen.save()
  brush.enter_jar(pen, jar.pose())
  pen.begin_path()
  pottery.add_hollow(pen, jar.shape)
  pen.clip()
  brush.leave_jar(pen, jar.pose())

  brush.placed(pen, jar.surface_middle(), jar.pose().tilt - jar.lean(), () => {
    // A shallow pool can't hold a full ripple.
    depth_share = min(F64(jar.contents.liquid) / 1200.0, 1.0)
    top = List.filled_by(71, step => {
      x = reach * F64(step - 35) / 35.0
      xy(x, depth_share * tremor.ripple(x, time))
    })

    draw_body(pen, top, jar.contents.froth > 0)
    if jar.contents.has_pool() { draw_plume(pen, tremor, time) }
  })

  draw_reflection(pen, jar)
  pen.restore()
}

fn draw_body(pen: Pen, top: [Vector], has_head: Bool) {
  pen.begin_path()
  brush.add_line(pen, top)
  pen.line_to(reach, -30)
  pen.line_to(-reach, -30)
  brush.blend(pen, xy(0.0, 0.0), xy(0.0, -13.0), ["#663219", "#43200f", "#2e140a"])
  pen.fill()

  // Bare chocolate shines, but under a head it fades into the froth.
  if has_head {
    for width in [0.4, 1.0] {
      brush.line(pen, top.map(p => p - xy(0.0, 0.1)), "#8a502890", width)
    }
  } else {
    brush.line(pen, top.map(point => point - xy(0.0, 0.14)), gloss, 0.28)
  }
}

// Each bubble is driven down under the stream, spreads, and floats back up.
fn draw_plume(pen: Pen, tremor: Tremor, time: F64) {
  if tremor.aeration < 0.02 { return }
  pen.begin_path()
  for bubble in 0..70 {
    phase = (time * (0.8 + chance(bubble)) + chance(bubble, roll: 1)).floor_mod(1.0)
    dive = (2.0 + 8.0 * chance(bubble, roll: 2)) * tremor.aeration.sqrt()
    rise = phase.sqrt()
    x = tremor.plunge_x + scatter(bubble, roll: 3) * (0.4 + 6.0 * phase)
    size = (0.1 + 0.24 * chance(bubble, roll: 4).powi(2)) * min(3.0 * tremor.aeration, 1.0)
    brush.add_circle(pen, xy(x, -0.4 - 4.0 * dive * rise * (1.0 - rise)), size)
  }

  brush.fill(pen, "#c8905a90")
}

// A streak of light on the near side keeps the chocolate looking round.
fn draw_reflection(pen: Pen, jar: Jar) {
  brush.enter_jar(pen, jar.pose())
  brush.blend(pen, xy(-7.5, 0.0), xy(-1.0, 0.0), ["#ffd9b000", "#ffd9b016", "#ffd9b000"])
  pen.fill_rect(-7.5, -Shape.jar.depth, 6.5, Shape.jar.depth)
}
