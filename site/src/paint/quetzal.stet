// A quetzal in flight, as it's painted on the wall. It faces left, with its body at the origin.
import ./brush { Pen }
import ../rules/space { xy }

const line_color = "#4d4526"
const green = "#3f9468"
const light_green = "#7db77c"

pub fn draw(pen: Pen) {
  draw_wing(pen, -0.75, light_green)
  shape(pen, "M3 -0.6 C9 -2 9 -9 15.5 -12.5 C11.5 -8 11 -0.5 3 0.4 Z", light_green)
  shape(pen, "M3 -1 C6.5 -4 4.5 -11 10 -17 C7 -10 9.5 -3 3 0 Z", green)
  shape(pen, "M2 -1.6 L7.2 -3.6 L7.6 -1.4 L3 0.6 Z", brush.cream)
  shape(pen, "M-6.4 2.6 L-8.1 1.8 L-6.3 1.3 Z", "#e6a83c")
  shape(pen, "M-6.5 1.6 C-7 5 -3 5 -2.4 2.4 C0 2 3 1 4.4 -1 C1 -3.8 -5.4 -3 -6.5 1.6 Z", green)
  shape(pen, "M-5 -1 C-3 -3 1 -3.2 3.4 -1.8 C0 -0.6 -2.5 0 -5 -1 Z", "#cc4428")
  draw_wing(pen, 0.05, green)
  brush.disc(pen, xy(-5.1, 2.5), 0.55, brush.cream)
  brush.disc(pen, xy(-5.2, 2.5), 0.3, brush.ink)
}

// A wing is a fan of feathers, the first of which points `angle` clockwise from straight up.
fn draw_wing(pen: Pen, angle: F64, color: Str) {
  for feather in reverse 0..5 {
    brush.placed(pen, xy(-1.2, 0.8), angle + 0.5 + 0.2 * F64(feather), () => {
      length = 4.6 - 0.45 * F64(feather)
      brush.oval(pen, xy(0.0, length), xy(0.85, length), color)
      brush.stroke(pen, line_color, 0.17)
    })
  }
}

fn shape(pen: Pen, outline: Str, color: Str) { brush.shape(pen, outline, color, line_color) }
