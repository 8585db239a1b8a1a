// The five guests, as they're painted on the wall. Each is drawn with the origin on the face.
import browser
import ./brush { Pen, cream, ink }
import ../rules/feast { Feast }
import ../rules/guest { Guest, Remark }
import ../rules/space { Vector, xy }

const line_color = "#6a3d22"
const skin = "#d6935c"
const hair = "#3d2c2a"
const jade = "#3f9468"
const red = "#b84a2b"
const gold = "#e6a83c"
const teal = "#5aa3a2"
const unfilled = "#0000"

// The panels are this far apart, and each reaches this far above and below its face.
const spacing = 10.0
const panel_top = 11.5
const panel_bottom = -12.0

pub fn place_of(guest: Guest) -> Vector { xy(spacing * F64(Int(guest) - 2), 44.0) }

// Whose picture is at a point of the wall. The crack between two belongs to the nearer.
pub fn guest_at(point: Vector) -> Guest? {
  Guest.all.first_where(guest => {
    from_face = point - place_of(guest)
    from_face.x.abs() <= spacing / 2.0 and panel_bottom <= from_face.y <= panel_top
  })
}

pub fn draw(pen: Pen, feast: Feast) {
  for guest in Guest.all {
    remark = feast.remark_of(guest)
    brush.placed(pen, place_of(guest), 0.0, () => {
      draw_panel(pen, feast.waiting() == guest, remark?.words else guest.label)
      draw_bust(pen, guest)
      draw_headdress(pen, guest)
      draw_face(pen, face_for(remark))
      if feast.cup_of(guest) is not none { draw_cup(pen, remark == :pleased) }
    })
  }
}

// The panel of whoever is waiting is lit.
fn draw_panel(pen: Pen, is_waiting: Bool, caption: Str) {
  pen.begin_path()
  pen.round_rect(-4.8, panel_bottom, 9.6, panel_top - panel_bottom, 1)
  brush.fill(pen, if is_waiting { "#f5c142" } else { "#ecd3a0" })
  brush.add_line(pen, [xy(-4.8, -8.6), xy(4.8, -8.6)])
  brush.stroke(pen, "#a4401f", if is_waiting { 0.6 } else { 0.25 })

  brush.placed(pen, xy(0.0, -11.0), 0.0, () => {
    pen.scale(0.1, -0.1)
    pen.font = "600 21px Palatino, Georgia, serif"
    pen.text_align = :center
    pen.fill_style = ink
    pen.fill_text(caption, 0, 0, max_width: 86)
  })
}

table cloth(guest: Guest) -> Str {
  :farmer => "#fbf3de"
  :weaver => red
  :scribe => teal
  :priest => "#5d4a78"
  :king   => jade
}

fn draw_bust(pen: Pen, guest: Guest) {
  if guest is :weaver | :priest { shape(pen, "M-3.2 2 L-3.8 -5.5 L3.8 -5.5 L3.2 2 Z", hair) }
  shape(pen, "M-4.4 -8.4 C-4.4 -5 -3 -4.4 0 -4.2 C3 -4.4 4.4 -5 4.4 -8.4 Z", cloth(guest))
  shape(pen, "M-1.3 -2.5 L-1.4 -4.4 Q0 -6 1.4 -4.4 L1.3 -2.5 Z", skin)
  if guest != :farmer {
    for bead in -3..=3 {
      dot(pen, xy(0.8 * F64(bead), -6.6 + 0.16 * F64(bead * bead)), 0.42, gold)
    }
  }

  shape(pen, "M-3 1 C-3 5 3 5 3 1 C3.2 -5.2 -3.2 -5.2 -3 1 Z", skin)
  on_both_sides(pen, () => {
    dot(pen, xy(3.4, -0.4), 0.8, if guest == :farmer { skin } else { jade })
    brush.disc(pen, xy(3.4, -0.4), 0.25, line_color)
  })
}

fn draw_headdress(pen: Pen, guest: Guest) {
  match guest {
    // A straw hat, with an ear of maize.
    :farmer => {
      on_both_sides(pen, () => plume(pen, xy(0.0, 5.0), 0.55, 2.3, "#7f9f66"))
      plume(pen, xy(0.0, 5.0), 0.0, 2.6, gold)
      shape(pen, "M-2.6 3.4 C-2.4 7 2.4 7 2.6 3.4 Z", "#d9b36a")
      shape(pen, "M-4.5 2.3 Q0 6 4.5 2.3 Q0 3 -4.5 2.3 Z", "#d9b36a")
    }

    // A woven band, with two spindles of cotton.
    :weaver => {
      on_both_sides(pen, () => {
        brush.line(pen, [xy(0.5, 4.5), xy(3.1, 9.9)], line_color, 0.25)
        plume(pen, xy(1.1, 5.7), 0.45, 1.7, "#fbf3de")
        shape(pen, "M0 3.3 Q2.6 2.8 3.1 0.6 Q4 4.8 0 4.8 Z", hair)
      })

      shape(pen, "M-3.4 3.5 Q0 4.6 3.4 3.5 L3.1 5.4 Q0 6.6 -3.1 5.4 Z", red)
      zigzag = List.filled_by(9, i => xy(0.65 * F64(i - 4), 4.5 + 0.8 * F64(i % 2)))
      brush.line(pen, zigzag, cream, 0.25)
    }

    // A wrap of cloth, with brushes tucked into it.
    :scribe => {
      for angle in [0.1, 0.45] {
        brush.placed(pen, xy(0.8, 4.0), angle, () => {
          brush.line(pen, [xy(0.0, 0.0), xy(0.0, 4.6)], line_color, 0.35)
          shape(pen, "M0 4.2 Q-0.9 5 0 6.6 Q0.9 5 0 4.2 Z", if angle < 0.3 { hair } else { red })
        })
      }

      shape(pen, "M-3.2 2.3 Q0 3.2 3.2 2.3 C4.6 8 -4.6 8 -3.2 2.3 Z", "#fbf3de")
      shape(pen, "M-3.2 3.2 Q0 3.8 2.4 5.7 M-2.8 5 Q-1 5 0.8 6.4 M3.2 3.6 L0 4.2", unfilled)
    }

    // The head of a jaguar.
    :priest => {
      on_both_sides(pen, () => dot(pen, xy(2.7, 7.7), 1.1, gold))
      shape(pen, "M-3.4 2.6 Q0 3.6 3.4 2.6 C5 10.2 -5 10.2 -3.4 2.6 Z", gold)
      shape(pen, "M-0.8 5 L0.8 5 L0 4 Z", hair)
      on_both_sides(pen, () => {
        shape(pen, "M2 3.3 L2.6 1.9 L3 3.2 Z", cream)
        dot(pen, xy(1.4, 6.0), 0.6, cream)
        for spot in [xy(1.4, 6.0), xy(2.8, 5.2), xy(2.1, 4.2), xy(0.7, 7.4)] {
          brush.disc(pen, spot, 0.3, hair)
        }
      })
    }

    // A crown of quetzal plumes.
    :king => {
      on_both_sides(pen, () => {
        plume(pen, xy(1.0, 3.5), 0.5, 3.2, jade)
        plume(pen, xy(0.5, 3.5), 0.25, 3.6, "#7db77c")
      })

      plume(pen, xy(0.0, 3.5), 0.0, 3.8, jade)
      shape(pen, "M-3.2 2.5 Q0 3.1 3.2 2.5 L3.5 4.8 Q0 5.6 -3.5 4.8 Z", red)
      on_both_sides(pen, () => dot(pen, xy(2.2, 3.8), 0.5, gold))
      dot(pen, xy(0.0, 4.3), 1.1, gold)
      dot(pen, xy(0.0, 4.3), 0.5, jade)
    }
  }
}

// The brow and the eye are those on the right, and are mirrored. A shut eye has no pupil.
data Face { brow: Str, eye: Str, mouth: Str, pupil: Vector? = none, is_mouth_open: Bool = false }

const open_eye = "M0.6 0.5 Q1.4 1.7 2.3 0.6 Q1.4 -0.3 0.6 0.5 Z"

fn face_for(remark: Remark?) -> Face {
  given = remark else return Face {
    brow: "M0.6 1.7 Q1.5 2.1 2.3 1.6",
    eye: open_eye,
    pupil: xy(1.4, 0.55),
    mouth: "M-0.9 -2.1 Q0 -2.4 0.9 -2.1",
  }

  match given {
    :pleased => Face {
      brow: "M0.6 1.8 Q1.5 2.4 2.3 1.7",
      eye: "M0.7 0.4 Q1.4 1.4 2.2 0.4",
      mouth: "M-1.6 -1.5 Q0 -1.9 1.6 -1.5 Q0 -4.4 -1.6 -1.5 Z",
      is_mouth_open: true,
    }
    :too_little => Face {
      brow: "M0.5 2.3 Q1.6 2.3 2.4 1.4",
      eye: open_eye,
      pupil: xy(1.2, 0.35),
      mouth: "M-0.6 -2.6 C-0.7 -1.4 0.7 -1.4 0.6 -2.6 Q0 -3.1 -0.6 -2.6 Z",
      is_mouth_open: true,
    }
    :too_flat => Face {
      brow: "M0.4 1 L2.3 1.9",
      eye: "M0.6 0.5 L2.3 0.9 Q1.6 -0.4 0.6 0.5 Z",
      pupil: xy(1.4, 0.4),
      mouth: "M-1.3 -2.5 Q-0.4 -1.8 1.3 -2.1",
    }
    :went_without => Face {
      brow: "M0.5 1.9 Q1.2 1.3 2.4 1.1",
      eye: "M0.7 0.5 Q1.4 -0.3 2.2 0.3",
      mouth: "M-1.2 -2.7 Q0 -1.3 1.2 -2.7",
    }
  }
}

fn draw_face(pen: Pen, face: Face) {
  on_both_sides(pen, () => {
    feature(pen, face.brow, unfilled)
    feature(pen, face.eye, if face.pupil is none { unfilled } else { "#fff" })
    if face.pupil is some(pupil) { brush.disc(pen, pupil, 0.36, ink) }
  })

  shape(pen, "M-0.25 0.3 L-0.6 -0.9 Q0 -1.4 0.6 -0.9", unfilled)
  feature(pen, face.mouth, if face.is_mouth_open { "#7c2018" } else { unfilled })
}

// The lines of a face are bolder than the rest, so that it can be read from across the room.
fn feature(pen: Pen, outline: Str, color: Str) {
  brush.shape(pen, outline, color, ink, line_width: 0.28)
}

fn draw_cup(pen: Pen, has_head: Bool) {
  if has_head { shape(pen, "M0.7 -6 C0.4 -4 4.2 -4 3.9 -6 Z", "#e6bd8c") }
  shape(pen, "M0.7 -6 L3.9 -6 L3.7 -8.2 L0.9 -8.2 Z", "#8fc79a")
}

fn plume(pen: Pen, root: Vector, angle: F64, half_length: F64, color: Str) {
  brush.placed(pen, root, angle, () => {
    brush.oval(pen, xy(0.0, half_length), xy(0.85, half_length), color)
    brush.stroke(pen, line_color, 0.17)
  })
}

fn dot(pen: Pen, center: Vector, radius: F64, color: Str) {
  brush.disc(pen, center, radius, color)
  brush.stroke(pen, line_color, 0.14)
}

fn shape(pen: Pen, outline: Str, color: Str) { brush.shape(pen, outline, color, line_color) }

fn on_both_sides(pen: Pen, paint: fn()) {
  for _ in 0..2 {
    paint()
    pen.scale(-1, 1)
  }
}
