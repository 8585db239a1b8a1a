// A scale of heights on the wall, with Maya numerals that count tens of centimeters.
import browser
import ./brush { Pen }
import ../rules/space { Vector, xy }

const red = "#a4401f"

// The scale's place along the wall.
pub const x = 27.2

// A bar is five, and a dot is one.
data Numeral { bars: Int, dots: Int }

fn numeral(number: Int) -> Numeral { Numeral { bars: number / 5, dots: number % 5 } }

expect numeral(4) == Numeral { bars: 0, dots: 4 }
expect numeral(10) == Numeral { bars: 2, dots: 0 }
expect numeral(12) == Numeral { bars: 2, dots: 2 }

pub fn draw(pen: Pen) {
  pen.begin_path()
  brush.add_line(pen, [xy(x, 20.0), xy(x, 120.0)])
  for y in 20..=120 by 2 {
    length = if y % 10 == 0 { 1.8 } else { 0.7 }
    brush.add_line(pen, [xy(x - length, F64(y)), xy(x, F64(y))])
  }

  brush.stroke(pen, red, 0.22)
  for tens in 2..=12 {
    draw_numeral(pen, numeral(tens), xy(x + 3.8, 10.0 * F64(tens)))
  }
}

fn draw_numeral(pen: Pen, digits: Numeral, center: Vector) {
  rows = digits.bars + min(digits.dots, 1)
  bottom = center.y - 0.65 * F64(rows - 1)
  for bar in 0..digits.bars {
    y = bottom + 1.3 * F64(bar)
    brush.line(pen, [xy(center.x - 1.9, y), xy(center.x + 1.9, y)], red, 0.85)
  }

  for dot in 0..digits.dots {
    across = 1.25 * (F64(dot) - F64(digits.dots - 1) / 2.0)
    brush.disc(pen, xy(center.x + across, bottom + 1.3 * F64(digits.bars)), 0.5, red)
  }
}
