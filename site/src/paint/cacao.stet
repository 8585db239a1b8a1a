// A cacao tree, as it's painted on the wall. Its pods grow straight from the trunk.
import browser
import ./brush { Pen }
import ../rules/luck { chance, scatter }
import ../rules/space { Vector, turned_clockwise, xy }

const line_color = "#6a3d22"
const bark = "#b07a48"
const greens = ["#7f9f66", "#5f8c69", "#9aac68"]
const pod_colors = ["#e6a83c", "#d9782f", "#b84a2b"]

// A limb bends toward `bend` on its way, and thins from `girth` to almost nothing.
data Limb { from: Vector, bend: Vector, to: Vector, girth: F64 }

// These reach to the right, from the foot of the trunk.
const trunk = Limb { from: xy(0.0, 0.0), bend: xy(-7.0, 55.0), to: xy(3.0, 112.0), girth: 3.3 }

const boughs = [
  bough(0.27, xy(8.0, 15.0), xy(24.0, 12.0)),
  bough(0.38, xy(-7.0, 14.0), xy(-23.0, 14.0)),
  bough(0.55, xy(6.0, 15.0), xy(20.0, 17.0)),
  bough(0.66, xy(-6.0, 14.0), xy(-20.0, 17.0)),
  bough(0.79, xy(5.0, 12.0), xy(16.0, 15.0)),
  bough(0.86, xy(-3.0, 9.0), xy(-11.0, 14.0)),
]

// A bough that leaves the trunk `share` of the way up.
fn bough(share: F64, bend: Vector, to: Vector) -> Limb {
  from = trunk.point_at(share)
  Limb { from, bend: from + bend, to: from + to, girth: 1.5 - 0.8 * share }
}

fn Limb.point_at(self, share: F64) -> Vector {
  @from.mix(@bend, share).mix(@bend.mix(@to, share), share)
}

// The angle clockwise from straight up.
fn Limb.heading_at(self, share: F64) -> F64 {
  direction = (@bend - @from).mix(@to - @bend, share)
  direction.x.atan2(direction.y)
}

// `seed` varies the leaves and the pods from one tree to the next.
pub fn draw(pen: Pen, seed: Int) {
  for i, limb in boughs {
    draw_leaves(pen, limb, [0.45, 0.62, 0.8, 0.95], seed + 10 * i)
    draw_limb(pen, limb)
  }

  draw_leaves(pen, trunk, [0.95, 0.98], seed + 70)
  draw_limb(pen, trunk)
  for i, share in [0.13, 0.2, 0.31, 0.36, 0.47, 0.59, 0.71] {
    side = if i % 2 == 0 { 1.0 } else { -1.0 }
    stem = trunk.point_at(share) + xy(side * 1.6, 0.0)
    color = pod_colors[(seed + i) % pod_colors.size]
    brush.placed(pen, stem, -side * (0.5 + 0.25 * chance(seed + i)), () => draw_pod(pen, color))
  }
}

fn draw_limb(pen: Pen, limb: Limb) {
  pen.begin_path()
  for side in [1.0, -1.0] {
    for step in 0..=12 {
      share = 0.5 + side * (F64(step) / 12.0 - 0.5)
      half_width = side * (0.2 + limb.girth * (1.0 - share).pow(1.3))
      edge = limb.point_at(share) + turned_clockwise(xy(half_width, 0.0), limb.heading_at(share))
      pen.line_to(edge.x, edge.y)
    }
  }

  brush.fill(pen, bark)
  brush.stroke(pen, line_color, 0.25)
}

// Leaves grow to alternate sides at each of `shares`, with one more at the tip.
fn draw_leaves(pen: Pen, limb: Limb, shares: [F64], seed: Int) {
  for i, share in shares {
    side = if i % 2 == 0 { 1.0 } else { -1.0 }
    angle = limb.heading_at(share) + side * (0.95 + 0.2 * scatter(seed + i))
    brush.placed(pen, limb.point_at(share), angle, () => draw_leaf(pen, seed + i))
  }

  brush.placed(pen, limb.to, limb.heading_at(1.0) + 0.15, () => draw_leaf(pen, seed + 9))
}

fn draw_leaf(pen: Pen, seed: Int) {
  size = 0.9 + 0.3 * chance(seed, roll: 1)
  pen.scale(size, size)
  pen.begin_path()
  pen.move_to(0, 0)
  pen.bezier_curve_to(-3.2, 2.5, -1.8, 7.5, 0.4, 10.5)
  pen.bezier_curve_to(1.6, 7.5, 3.2, 2.5, 0, 0)
  brush.fill(pen, greens[seed % greens.size])
  brush.add_line(pen, [xy(0.0, 0.0), xy(0.1, 8.0)])
  for y in [2.0, 3.8, 5.6] {
    brush.add_line(pen, [xy(-1.0, y + 1.0), xy(0.0, y), xy(1.1, y + 1.0)])
  }

  brush.stroke(pen, line_color, 0.17)
}

// A pod hangs down from the origin.
fn draw_pod(pen: Pen, color: Str) {
  brush.line(pen, [xy(0.0, 0.0), xy(0.0, -1.5)], line_color, 0.5)
  for width in [3.4, 1.3] {
    pen.begin_path()
    pen.move_to(0, -1.2)
    pen.bezier_curve_to(-width, -1.8, -width * 0.8, -7.0, 0, -9.6)
    pen.bezier_curve_to(width * 0.8, -7.0, width, -1.8, 0, -1.2)
    brush.fill(pen, color)
    brush.stroke(pen, line_color, 0.22)
  }
}
