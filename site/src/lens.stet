// A round close-up of the standing jar, for when the camera is too far back to see the froth.
import browser
import ./camera { Camera }
import ./paint/brush
import ./paint/room
import ./paint/scene
import ./rules/glaze { Glaze }
import ./rules/space { xy }
import ./session

// The centimeters across the lens, and the height of its middle above the floor.
const field = 33.0
const focus_height = 13.5

// It only appears if it would enlarge the jar by this much.
const least_gain = 1.45

pub view Lens() {
  live diameter = min(0.29 * session.camera.width, 0.42 * session.camera.height).round()
  live subject = session.kitchen.lower_jar()
  live is_worthwhile =
    session.kitchen.is_home(@subject) and @diameter / field > least_gain * session.camera.scale

  fn animate(canvas: HTMLCanvasElement) {
    pen = canvas.get_context("2d") else return
    loop {
      _ = await Window.next_frame()
      if @is_worthwhile { paint(pen, @diameter, @subject) }
    }
  }

  <canvas
    id="lens"
    aria-hidden="true"
    class.shown={@is_worthwhile}
    style.width="{@diameter}px"
    on.mount={await animate(element)}
  ></canvas>
}

fn paint(pen: brush.Pen, diameter: F64, subject: Glaze) {
  close = Camera { width: diameter, height: diameter, scale: diameter / field }
  brush.begin(pen, close)
  middle = close.to_room(xy(diameter, diameter) / 2.0)
  pen.translate(-subject.home_x, middle.y - focus_height)
  room.draw_plain(pen, field + subject.home_x.abs())
  scene.draw(pen, session.kitchen, session.tremors, subject.other())
}
