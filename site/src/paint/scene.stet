// Everything that moves, painted from back to front.
import browser
import ./brush { Pen }
import ./cup
import ./froth
import ./liquid
import ./pottery
import ./pouring
import ./tremor { Tremor, Tremors }
import ../rules/glaze { Glaze }
import ../rules/jar { Jar }
import ../rules/kitchen { Kitchen }
import ../rules/shape { Shape }
import ../rules/space { xy }
import ../rules/vessel { cup_x }

// `front` is the jar that covers the other, if they pass.
pub fn draw(pen: Pen, kitchen: Kitchen, tremors: Tremors, front: Glaze) {
  time = kitchen.seconds()
  for glaze in Glaze.all { draw_shadow(pen, kitchen.jar(glaze)) }
  pouring.draw_puddles(pen, kitchen.floor.puddles)

  // The stream goes in front of a jar's far side, and behind its near rim and what's in the jar.
  if kitchen.has_cup() { cup.draw(pen) }
  for glaze in [front.other(), front] { pottery.draw(pen, glaze, kitchen.jar(glaze).pose()) }
  pouring.draw_stream(pen, kitchen.drops)
  froth.draw_clumps(pen, kitchen.drops, time)
  if kitchen.has_cup() { draw_front_of_cup(pen, kitchen, tremors.cup) }
  for glaze in [front.other(), front] {
    pottery.draw_near_rim(pen, glaze, kitchen.jar(glaze).pose())
    froth.draw_head(pen, kitchen.jar(glaze), tremors.of(glaze), time)
    liquid.draw(pen, kitchen.jar(glaze), tremors.of(glaze), time)
  }
}

// A jar that's carried past the cup goes in front of it.
fn draw_front_of_cup(pen: Pen, kitchen: Kitchen, tremor: Tremor) {
  pen.save()
  for glaze in Glaze.all {
    pen.begin_path()
    pen.rect(cup_x - 20.0, -20, 40, 60)
    brush.add_line(pen, kitchen.jar(glaze).pose().corners())
    pen.clip(:evenodd)
  }

  cup.draw_near_rim(pen)
  froth.draw_head(pen, kitchen.cup(), tremor, kitchen.seconds())
  liquid.draw(pen, kitchen.cup(), tremor, kitchen.seconds())
  pen.restore()
}

// A shadow spreads and fades as its jar rises.
fn draw_shadow(pen: Pen, jar: Jar) {
  middle = jar.pose().to_room(xy(0.0, -Shape.jar.height / 2.0))
  spread = 1.0 + max(middle.y - Shape.jar.height / 2.0, 0.0) / 70.0
  color = "rgb(56 25 15 / {(0.2 / spread / spread).to_fixed(3)})"
  for size in [1.0, 1.2] {
    brush.oval(pen, xy(middle.x + 0.8, 0.0), xy(9.6, 1.3) * (size * spread), color)
  }
}
