// Liquid in the air, and on the floor.
import browser
import ./brush { Pen }
import ./liquid
import ../rules/drop { Drop }
import ../rules/floor { Puddle }
import ../rules/luck { Purpose, scatter }
import ../rules/space { Vector, tick, xy }

// A short length of the stream.
data Link { from: Vector, to: Vector, width: F64 }

pub fn draw_stream(pen: Pen, drops: [Drop]) {
  links = links_of(drops)
  for link in links {
    brush.line(pen, [link.from, link.to], liquid.body, link.width)
  }

  for link in links {
    shine = xy(-0.2 * link.width, 0.0)
    brush.line(pen, [link.from + shine, link.to + shine], liquid.gloss, 0.2 * link.width)
  }

  draw_beads(pen, drops.filter(drop => drop.form == :bead))
}

fn links_of(drops: [Drop]) -> List<Link> {
  threads = drops.filter(drop => drop.form == :thread)
  var links = List<Link>()
  for i, drop in threads {
    // A drop that leads its thread reaches to where it's going, so no gap opens at the surface.
    is_joined = i > 0 and drop.follows(threads[i - 1])
    to = if is_joined { threads[i - 1].position } else { next_position(drop) }
    links.push(Link { from: drop.position, to, width: swollen_width(drop) })
  }

  links
}

// This stops short of the floor, or a stream would poke through the bottom of an empty jar.
fn next_position(drop: Drop) -> Vector {
  next = drop.position + drop.velocity * tick
  xy(next.x, max(next.y, min(drop.position.y, 2.0)))
}

// Swellings ride down a thread, and grow until it pinches off between them.
fn swollen_width(drop: Drop) -> F64 {
  swelling = (F64(drop.born) * 1.9 + 1.5 * Purpose.drop_size.scatter(drop.born)).sin()
  drop.width() * (1.0 + swelling * (0.04 + 0.7 * drop.pinch.powi(3)))
}

fn draw_beads(pen: Pen, beads: [Drop]) {
  pen.begin_path()
  for bead in beads { brush.add_circle(pen, bead.position, bead_radius(bead)) }
  brush.fill(pen, liquid.body)

  pen.begin_path()
  for bead in beads {
    radius = bead_radius(bead)
    brush.add_circle(pen, bead.position + xy(-0.3, 0.3) * radius, 0.3 * radius)
  }

  brush.fill(pen, liquid.gloss)
}

fn bead_radius(bead: Drop) -> F64 { 0.26 * F64(bead.units()).cbrt() }

pub fn draw_puddles(pen: Pen, puddles: [Puddle]) {
  for i, puddle in puddles {
    // Small splashes lie at different distances from the wall, so that they don't form a line.
    radius = puddle.radius()
    center = xy(puddle.x, 2.6 * scatter(i) / (1.0 + radius * radius / 2.0))
    radii = xy(radius, min(0.1 + 0.17 * radius, 3.2))
    brush.oval(pen, center, radii, liquid.dark)
    brush.oval(pen, center + radii.times(xy(0.3, -0.4)), radii * 0.6, liquid.dark)
    brush.oval(pen, center + radii.times(xy(-0.3, 0.35)), radii.times(xy(0.4, 0.14)), "#a9683c90")
  }
}
