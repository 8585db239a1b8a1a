// The canvases, and the loop that keeps them moving.
import browser
import ./camera { Camera }
import ./paint/brush
import ./paint/room
import ./paint/scene
import ./rules/space { xy }
import ./session

pub view Stage() {
  <div class="stage">
    <canvas aria-hidden="true" on.mount={await paint_room(element)}></canvas>
    <canvas
      id="jars"
      role="img"
      aria-label="A red jar and a blue jar"
      on.mount={await animate(element)}
    ></canvas>
  </div>
}

fn animate(canvas: HTMLCanvasElement) {
  pen = canvas.get_context("2d") else return
  var last_frame = await Window.next_frame()
  loop {
    now = await Window.next_frame()
    size = xy(F64(max(canvas.client_width, 1)), F64(max(canvas.client_height, 1)))
    session.advance((now - last_frame) / 1000.0, size)
    last_frame = now
    brush.begin(pen, session.camera)
    scene.draw(pen, session.kitchen)
  }
}

fn paint_room(canvas: HTMLCanvasElement) {
  pen = canvas.get_context("2d") else return
  var painted: Camera? = none
  loop {
    _ = await Window.next_frame()
    if painted == session.camera { continue }
    painted = session.camera
    room.draw(pen, session.camera)
  }
}
