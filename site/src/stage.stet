// The canvases, and the loop that keeps them moving.
import browser
import ./camera { Camera }
import ./lens { Lens }
import ./paint/brush
import ./paint/guides
import ./paint/room
import ./paint/scene
import ./rules/feast { Feast }
import ./rules/space { xy }
import ./session

const tilt_per_wheel_pixel = 0.0006

pub view Stage() {
  var is_over_target = false
  var is_over_guest = false
  live description = match session.hand.grip {
    some(held) =>
      "The {held.glaze.name} jar is in the air, above the {held.glaze.other().name} one."
    none if session.kitchen.has_cup() => "A cup stands on the floor, between a red jar and a blue."
    none => "A red jar and a blue jar stand on the floor."
  }

  <div class="stage">
    <canvas aria-hidden="true" on.mount={await paint_room(element)}></canvas>
    <canvas
      id="jars"
      role="img"
      tabindex="-1"
      aria-label={@description}
      class.choose={@is_over_guest}
      class.grab={@is_over_target}
      class.grabbing={session.hand.drag is not none}
      on.mount={await animate(element)}
      on.pointerdown={if event.button == 0 { session.press(event.id, xy(event.x, event.y)) }}
      on.pointermove={
        session.move(event.id, xy(event.x, event.y))
        @is_over_target = session.target_at(xy(event.x, event.y)) is not none
        @is_over_guest = session.guest_at(xy(event.x, event.y)) is not none
      }
      on.pointerup={session.release(event.id)}
      on.pointercancel={session.release(event.id)}
      on.contextmenu={keep_menu_out_of_drag(event)}
      on.wheel={turn_wheel(event)}
    ></canvas>
    <Lens/>
  </div>
}

// A menu that opened during a drag would swallow the release, and leave the jar on the pointer.
fn keep_menu_out_of_drag(event: PointerEvent) {
  if session.hand.drag is not none { event.prevent_default() }
}

// With no jar in hand, or with Ctrl held, the wheel is left to scroll or zoom the page.
fn turn_wheel(event: PointerEvent) {
  if session.hand.grip is none or event.ctrl { return }
  event.prevent_default()

  // A trackpad scrolls sideways by accident. That's swallowed too, or it could leave the page.
  if event.dy == 0.0 or event.dx.abs() > event.dy.abs() { return }
  session.tip_by(event.dy.clamp(-120.0, 120.0) * tilt_per_wheel_pixel)
}

fn animate(canvas: HTMLCanvasElement) {
  pen = canvas.get_context("2d") else return
  var last_frame = await Window.next_frame()
  loop {
    now = await Window.next_frame()
    size = xy(F64(max(canvas.client_width, 1)), F64(max(canvas.client_height, 1)))
    session.advance((now - last_frame) / 1000.0, size)
    last_frame = now
    paint(pen)
  }
}

fn paint(pen: brush.Pen) {
  brush.begin(pen, session.camera)
  held = session.hand.grip?.glaze else :red
  scene.draw(pen, session.kitchen, session.tremors, held)
  guides.draw(pen, session.kitchen, session.hand, session.hint, 1.0 / session.camera.scale)
}

fn paint_room(canvas: HTMLCanvasElement) {
  pen = canvas.get_context("2d") else return
  var painted: (Camera, Feast?)? = none
  loop {
    _ = await Window.next_frame()
    wanted = (session.camera, session.kitchen.feast)
    if painted == wanted { continue }
    painted = wanted
    room.draw(pen, session.camera, session.kitchen.feast)
  }
}
