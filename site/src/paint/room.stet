// The wall and the floor, which only need painting when the camera moves or the guests change.
import browser
import math { tau }
import ./brush { Pen, cream }
import ./cacao
import ./gauge
import ./guests
import ./quetzal
import ../camera { Camera, floor_depth }
import ../rules/feast { Feast }
import ../rules/luck { chance, scatter }
import ../rules/space { Vector, xy }

const plaster = "#f3dfb4"

// The wall meets the floor a little way behind the jars, and so a little above their feet.
const skirting = 4.0
const dado_top = 12.0
const sky_band = 132.0

pub fn draw(pen: Pen, camera: Camera, feast: Feast?) {
  brush.begin(pen, camera)
  corner = camera.corner()
  brush.band(pen, corner.x, 0.0, corner.y, plaster)
  draw_mural(pen, corner, feast)
  draw_dado(pen, corner.x)
  draw_floor(pen, corner.x)
  gauge.draw(pen)
  draw_light(pen, corner)
}

// Just the colors of the wall and the floor, for `reach` around the middle of the floor.
pub fn draw_plain(pen: Pen, reach: F64) {
  brush.band(pen, reach, skirting, reach, plaster)
  brush.band(pen, reach, -reach, skirting, "#cfa064")
}

fn draw_mural(pen: Pen, corner: Vector, feast: Feast?) {
  draw_sun(pen, xy(5.0, 103.0))
  for i, x in [-35.0, 68.0, -112.0, 150.0] {
    if x.abs() - 36.0 > corner.x { continue }
    brush.placed(pen, xy(x, dado_top - 1.0), 0.0, () => {
      pen.scale(-x.sign() * 0.95, 0.95)
      cacao.draw(pen, 101 * i)
    })
  }

  // The quetzal flies up to make room for the guests.
  brush.placed(pen, xy(9.0, if feast is none { 48.0 } else { 73.0 }), 0.0, () => quetzal.draw(pen))
  if corner.y > sky_band { draw_sky_band(pen, corner) }

  // The paint has faded, which keeps it behind the jars.
  brush.band(pen, corner.x, 0.0, corner.y, "{plaster}55")
  if feast is some(called) { guests.draw(pen, called) }
  pen.begin_path()
  for fleck in 0..700 {
    place = xy(150.0 * scatter(fleck), 170.0 * chance(fleck, roll: 1))
    brush.add_circle(pen, place, 0.08 + 0.2 * chance(fleck, roll: 2).powi(3))
  }

  brush.fill(pen, "#8a5a2b2a")
}

fn draw_sun(pen: Pen, center: Vector) {
  for ray in 0..16 {
    brush.placed(pen, center, F64(ray) * tau / 16.0, () => {
      pen.begin_path()
      brush.add_line(pen, [xy(-1.8, 13.5), xy(0.0, 19.5 - 2.5 * F64(ray % 2)), xy(1.8, 13.5)])
      brush.fill(pen, "#edc377")
    })
  }

  brush.disc(pen, center, 12.5, "#edc377")
  draw_day_sign(pen, center, 11.0, plaster)
}

// The sign for the sun and the day is a flower of four petals.
fn draw_day_sign(pen: Pen, center: Vector, radius: F64, color: Str) {
  for petal in 0..4 {
    brush.placed(pen, center, (F64(petal) + 0.5) * tau / 4.0, () => {
      brush.oval(pen, xy(0.0, 0.58 * radius), xy(0.23, 0.38) * radius, color)
    })
  }

  brush.disc(pen, center, 0.15 * radius, color)
}

fn draw_sky_band(pen: Pen, corner: Vector) {
  brush.band(pen, corner.x, sky_band, corner.y, "#e2bd84")
  brush.band(pen, corner.x, sky_band, sky_band + 12.0, "#a4401f")
  brush.band(pen, corner.x, sky_band + 1.4, sky_band + 10.6, "#5aa3a2")
  panels = (corner.x / 12.0).to_int_clamped(0, 60) + 1
  for panel in -panels..=panels {
    center = xy(12.0 * F64(panel), sky_band + 6.0)
    brush.line(pen, [center + xy(6.0, -5.0), center + xy(6.0, 5.0)], "#a4401f", 0.8)
    if panel % 2 == 0 {
      draw_day_sign(pen, center, 4.2, cream)
    } else {
      for arm in [xy(3.0, 2.4), xy(3.0, -2.4)] {
        brush.line(pen, [center - arm, center + arm], cream, 1.3)
      }
    }
  }
}

fn draw_dado(pen: Pen, reach: F64) {
  brush.band(pen, reach, skirting, dado_top, "#dcb06e")
  brush.band(pen, reach, dado_top - 0.7, dado_top, "#b9683a")
  pen.begin_path()
  repeats = (reach / 8.0).to_int_clamped(0, 90) + 1
  for repeat in -repeats..repeats { brush.add_fret(pen, xy(8.0 * F64(repeat), 5.7), 4.0) }
  brush.stroke(pen, "#c48a4c", 0.45)
}

// The floor is covered by a reed mat, whose weave grows coarser toward the front.
fn draw_floor(pen: Pen, reach: F64) {
  brush.blend(pen, xy(0.0, skirting), xy(0.0, -floor_depth), ["#a8703f", "#d2a567", "#dab274"])
  pen.fill_rect(-reach, -floor_depth, 2.0 * reach, floor_depth + skirting)

  pen.begin_path()
  var top = skirting
  for row in 0..7 {
    height = 1.1 + 0.26 * F64(row)
    slant = if row % 2 == 0 { 1.5 * height } else { -1.5 * height }
    reeds = (reach / height / 1.5).to_int_clamped(0, 400) + 2
    for reed in -reeds..=reeds {
      x = F64(reed) * slant
      brush.add_line(pen, [xy(x, top), xy(x + slant, top - height)])
    }

    top -= height
  }

  brush.stroke(pen, "#7a4a2230", 0.18)
  brush.band(pen, reach, skirting - 0.3, skirting + 0.1, "#6a3d2288")
}

fn draw_light(pen: Pen, corner: Vector) {
  middle = 0.45 * corner.y
  glow = pen.create_radial_gradient(0, middle, 0.4 * corner.y, 0, middle, corner.length())
  glow.add_color_stop(0, "#5a241000")
  glow.add_color_stop(1, "#5a241060")
  pen.fill_style = glow
  pen.fill_rect(-corner.x, -floor_depth, 2.0 * corner.x, corner.y + floor_depth)
}
