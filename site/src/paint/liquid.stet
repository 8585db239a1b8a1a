// The chocolate in a jar.
import browser
import ./brush { Pen }
import ./pottery
import ../rules/jar { Jar }
import ../rules/space { xy }

pub const dark = "#3b1a0e"
pub const body = "#542813"
pub const gloss = "#a9683c"

// The surface is drawn this far to each side, which spans the jar at any tilt.
const reach = 14.0

pub fn draw(pen: Pen, jar: Jar) {
  if jar.contents.liquid == 0 { return }
  pen.save()
  brush.enter_jar(pen, jar.pose())
  pen.begin_path()
  pottery.add_hollow(pen)
  pen.clip()
  brush.leave_jar(pen, jar.pose())

  brush.placed(pen, jar.surface_middle(), jar.pose().tilt - jar.lean(), () => {
    brush.blend(pen, xy(0.0, 0.0), xy(0.0, -13.0), ["#633118", dark, "#2a1109"])
    pen.fill_rect(-reach, -30, 2.0 * reach, 30)
    brush.line(pen, [xy(-reach, -0.16), xy(reach, -0.16)], gloss, 0.32)
  })

  pen.restore()
}
