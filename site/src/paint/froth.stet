// Froth, on a jar and on its way down. It's painted as a heap of overlapping puffs.
import browser
import ./brush { Pen }
import ./tremor { Tremor }
import ../rules/drop { Drop }
import ../rules/jar { Jar }
import ../rules/luck { Purpose, chance, scatter }
import ../rules/shape { Shape }
import ../rules/space { Vector, xy }
import ../rules/surface

const outline = "#7a4522"
const wet = "#96592e"
const body = "#c8905a"
const dry = "#e6bd8c"

// The centimeters between one puff of a head and the next.
const spacing = 1.05

// `seed` gives a puff its bubble, and `height` is how far up the head it is, from 0 to 1.
data Puff { center: Vector, radius: F64, seed: Int, height: F64 }

pub fn draw_head(pen: Pen, jar: Jar, tremor: Tremor, time: F64) {
  if jar.contents.froth == 0 { return }
  thickness = jar.froth_level() - jar.liquid_level()
  puffs = head_puffs(jar, thickness, tremor, time)

  // The walls hold the head in, but above the rim it's free to bulge.
  (radius, depth) = (jar.shape.radius, jar.shape.depth)
  pen.save()
  brush.enter_jar(pen, jar.pose())
  pen.begin_path()
  pen.rect(-radius, -depth, 2.0 * radius, depth + 1.0)
  pen.rect(-2.0 * radius, -0.3, 4.0 * radius, 20)
  pen.clip()
  brush.leave_jar(pen, jar.pose())

  draw_outline(pen, puffs)
  base = jar.surface_middle()
  brush.blend(pen, base, base + jar.surface_normal() * (thickness + 1.0), [wet, body, body, dry])
  draw_bodies(pen, puffs)
  draw_bubbles(pen, puffs, time)
  pen.restore()
}

// Puffs hang in rows from the top of the head, so the lowest sink into the liquid as it drains.
fn head_puffs(jar: Jar, thickness: F64, tremor: Tremor, time: F64) -> List<Puff> {
  (place, base) = (jar.pose(), jar.surface_middle())
  up = jar.surface_normal()
  right = xy(up.y, -up.x)
  bulge = 2.6 + surface.crown(jar.lean())
  size = min(0.4 + thickness / 1.5, 1.0)
  first_column = (-tremor.slide / spacing).floor().to_int_clamped() - 15

  var puffs = List<Puff>()
  for column in first_column..first_column + 31 {
    along = F64(column) * spacing + tremor.slide
    top = top_of_head(along, jar.shape.radius, thickness, tremor, time)
    for row in 0..(top / spacing + 1.5).to_int_clamped(1, 26) {
      seed = column.floor_mod(512) * 32 + row
      x = along + 0.5 * spacing * F64(row % 2) + 0.3 * scatter(seed)
      y = top - 0.6 * size - F64(row) * spacing + 0.22 * size * scatter(seed, roll: 1)
      height = (y / max(thickness, 1.0)).clamp(0.0, 1.0)
      center = base + right * (x + sway_at(height, thickness, tremor)) + up * y

      // A puff shrinks back into the head as it leaves the jar, and so never pops out of sight.
      room = (room_around(place.to_jar(center), jar.shape, bulge) + 0.7).clamp(0.0, 1.0)
      if room == 0.0 { continue }
      full_size = size * ((if row == 0 { 0.82 } else { 0.95 }) + 0.2 * chance(seed, roll: 2))
      tucked = center + (base - center).normalize_or_zero() * (0.9 * (1.0 - room))
      puffs.push(Puff { center: tucked, radius: room * full_size, seed, height })
    }
  }

  puffs
}

// The top is domed, with as much above the counted level as below, and dips under the stream.
fn top_of_head(x: F64, radius: F64, thickness: F64, tremor: Tremor, time: F64) -> F64 {
  across = (x / radius).clamp(-1.0, 1.0)
  dome = min(0.25 * thickness, 2.8) * (1.0 / 3.0 - across * across)
  stretch = tremor.stretch.value.clamp(-0.3, 0.3) * min(thickness, 6.0) * (1.0 - across * across)
  quiver = min(0.012 * thickness, 0.07) * (0.9 * x + 5.0 * time).sin()
  thickness + dome + stretch + quiver + tremor.ripple(x, time) * min(1.0 + thickness / 8.0, 1.7)
}

fn sway_at(height: F64, thickness: F64, tremor: Tremor) -> F64 {
  tremor.sway.value.clamp(-1.5, 1.5) * height * height * min(thickness / 5.0, 1.0)
}

// About how far a point is inside the jar, or inside the dome that rises `bulge` over its mouth.
fn room_around(point: Vector, shape: Shape, bulge: F64) -> F64 {
  (radius, depth) = (shape.radius, shape.depth)
  if point.y <= 0.0 {
    return min(radius + 0.5 - point.x.abs(), depth + 0.5 + point.y)
  }

  (1.0 - xy(point.x / (radius + 0.5), point.y / bulge).length()) * bulge
}

// A falling clump is a string of puffs, which is drawn out along the stream as it speeds up.
pub fn draw_clumps(pen: Pen, drops: [Drop], time: F64) {
  var puffs = List<Puff>()
  for drop in drops {
    if drop.form != :clump { continue }
    size = 0.25 * F64(drop.units()).sqrt() * (0.75 + 0.6 * Purpose.drop_size.chance(drop.born))
    stride = drop.velocity.normalize_or_zero() * size * (0.3 + drop.velocity.length() / 420.0)
    for part in -2..=2 {
      seed = drop.born * 5 + part + 2
      center = drop.position + stride * F64(part) + xy(0.4 * size * scatter(seed), 0.0)
      puffs.push(Puff { center, radius: size * (1.0 - 0.2 * F64(part.abs())), seed, height: 0.5 })
    }
  }

  draw_outline(pen, puffs)
  pen.fill_style = body
  draw_bodies(pen, puffs)
  draw_bubbles(pen, puffs, time)
}

fn draw_outline(pen: Pen, puffs: [Puff]) {
  pen.begin_path()
  for puff in puffs {
    brush.add_circle(pen, puff.center, puff.radius + min(0.13, puff.radius))
  }

  brush.fill(pen, outline)
}

fn draw_bodies(pen: Pen, puffs: [Puff]) {
  pen.begin_path()
  for puff in puffs { brush.add_circle(pen, puff.center, puff.radius) }
  pen.fill()
}

fn draw_bubbles(pen: Pen, puffs: [Puff], time: F64) {
  sizes = puffs.map(puff => bubble_radius(puff, time))
  pen.begin_path()
  for i, puff in puffs { brush.add_circle(pen, puff.center, sizes[i]) }
  brush.fill(pen, "#7a421f55")
  brush.stroke(pen, "#fbe3bd99", 0.07)

  pen.begin_path()
  for i, puff in puffs {
    if sizes[i] < 0.2 { continue }
    brush.add_circle(pen, puff.center + xy(-0.35, 0.38) * sizes[i], 0.26 * sizes[i])
  }

  brush.fill(pen, "#fff6e4")
}

// Each bubble swells for some seconds and then bursts. The old ones, near the top, grow largest.
fn bubble_radius(puff: Puff, time: F64) -> F64 {
  life = 5.0 + 9.0 * chance(puff.seed, roll: 3)
  age = (time / life + chance(puff.seed, roll: 4)).floor_mod(1.0)
  largest = 0.2 + (0.25 + 0.5 * puff.height) * chance(puff.seed, roll: 5).powi(3)
  puff.radius * largest * (0.4 + 0.6 * age.sqrt())
}
