// Everything that moves, painted from back to front.
import ./brush { Pen }
import ./froth
import ./liquid
import ./pottery
import ./pouring
import ./tremor { Tremors }
import ../rules/glaze { Glaze }
import ../rules/jar { Jar }
import ../rules/kitchen { Kitchen }
import ../rules/pose
import ../rules/space { xy }

// `front` is the jar that covers the other, if they pass.
pub fn draw(pen: Pen, kitchen: Kitchen, tremors: Tremors, front: Glaze) {
  time = kitchen.seconds()
  for glaze in Glaze.all { draw_shadow(pen, kitchen.jar(glaze)) }
  pouring.draw_puddles(pen, kitchen.floor.puddles)

  // The stream goes in front of a jar's far side, and behind its near rim and what's in the jar.
  for glaze in [front.other(), front] { pottery.draw(pen, glaze, kitchen.jar(glaze).pose()) }
  pouring.draw_stream(pen, kitchen.drops)
  froth.draw_clumps(pen, kitchen.drops, time)
  for glaze in [front.other(), front] {
    pottery.draw_near_rim(pen, glaze, kitchen.jar(glaze).pose())
    froth.draw_head(pen, kitchen.jar(glaze), tremors.of(glaze), time)
    liquid.draw(pen, kitchen.jar(glaze), tremors.of(glaze), time)
  }
}

// A shadow spreads and fades as its jar rises.
fn draw_shadow(pen: Pen, jar: Jar) {
  middle = jar.pose().to_room(xy(0.0, -pose.height / 2.0))
  spread = 1.0 + max(middle.y - pose.height / 2.0, 0.0) / 70.0
  color = "rgb(56 25 15 / {(0.2 / spread / spread).to_fixed(3)})"
  for size in [1.0, 1.2] {
    brush.oval(pen, xy(middle.x + 0.8, 0.0), xy(9.6, 1.3) * (size * spread), color)
  }
}
