// A page, with the same rules running beside it tick for tick. A test can't see the page's state,
// so the twin tells it where each drop and each jar should be painted.
import test_tabs { BrowserTab, TestColor, wait }
import ./camera { Camera }
import ./helpers { jars, ledger, open_page }
import ./paint/tremor { Tremors }
import ./rules/glaze { Glaze }
import ./rules/hand { Hand }
import ./rules/kitchen { Kitchen }
import ./rules/space { Vector, ticks_per_second, xy }

const frames_per_second = 10

pub data Twin {
  tab: BrowserTab,
  camera: Camera,
  kitchen: Kitchen = Kitchen(),
  hand: Hand = Hand(),
  tremors: Tremors = Tremors {},

  // The pixel that the pointer is on, once it has hold of a jar.
  pointer: Vector? = none,
}

pub fn Twin.new() -> Twin {
  tab = open_page()
  tab.set_frame_rate(frames_per_second)
  wait(1s)

  // This puts the page's count of ticks back to 0, and the draft and the splashes go by that.
  tab.click("Start over")
  Twin { tab, camera: framing(tab, Kitchen()) }
}

fn framing(tab: BrowserTab, kitchen: Kitchen) -> Camera {
  box = tab.bounding_box(jars())
  mouths = Glaze.all.map(glaze => kitchen.jar(glaze).pose().mouth)
  Camera.framing(box.width.round(), box.height.round(), mouths)
}

// Lets whole frames pass on both, and checks that the page's ledger is still the twin's.
pub fn Twin.run(edit self, time: Duration) {
  wait(time)
  for _ in 0..time.ms() * frames_per_second / 1000 {
    if @pointer is some(pixel) { @hand.drag_to(@camera.to_room(pixel)) }
    for _ in 0..ticks_per_second / frames_per_second {
      report = @kitchen.step(@hand.step(@kitchen))
      @tremors.step(@kitchen, report)
    }

    @camera = @camera.toward(framing(@tab, @kitchen), 1.0 / F64(frames_per_second))
  }

  expect ledger(@tab) == @kitchen.tally()
}

pub fn Twin.lift_to(edit self, height: Int) {
  @tab.type("Height", "{height}")
  @hand.lift_to(@kitchen, F64(height))
}

pub fn Twin.pour_from(edit self, height: Int) {
  @lift_to(height)
  @tab.click("Pour")
  @hand.start_pouring(@kitchen)
}

// Presses on a jar, and keeps the button down.
pub fn Twin.grab(edit self, point: Vector) {
  pixel = @point_at(point)
  @tab.pointer_down()
  expect @hand.press(@kitchen, @camera.to_room(pixel), 0.0)
  @pointer = pixel
}

pub fn Twin.drag_to(edit self, point: Vector) { @pointer = @point_at(point) }

// A browser may round the pointer's place, so this keeps to whole pixels.
fn Twin.point_at(self, point: Vector) -> Vector {
  exact = @camera.to_screen(point)
  pixel = xy(exact.x.round(), exact.y.round())
  @tab.point_at(jars(), pixel.x, pixel.y)
  pixel
}

// Makes the window large enough to read small things, which takes a frame. It's slow to paint.
pub fn Twin.enlarge(edit self) {
  @tab.resize(2400, 2400)
  @run(100ms)
}

pub fn Twin.color_at(self, point: Vector) -> TestColor {
  pixel = @camera.to_screen(point)
  @tab.color_at(jars(), pixel.x, pixel.y)
}

pub fn Twin.is_bare(self, point: Vector) -> Bool { @color_at(point).a == 0 }

pub fn Twin.is_chocolate(self, point: Vector) -> Bool {
  helpers.is_chocolate(@tab, @camera, point.x, point.y)
}
