import ./bench { Bench }
import ./contents { Contents }
import ./drop { Form }
import ./glaze { Glaze }
import ./jar { empty_cup }
import ./kitchen { Kitchen }
import ./person { Move }
import ./shape { Shape }
import ./space { Vector }

// Lets a bead go from a point, and gives it as it lands in the jar, or none if it misses.
fn landing(jar: Jar, x: F64, y: F64, sideways: F64 = 0.0) -> Drop? {
  var drop = Drop {
    portion: Portion { liquid: 5 },
    form: :bead,
    position: xy(x, y),
    velocity: xy(sideways, 0.0),
    born: 0,
  }

  while drop.position.y > 0.0 {
    drop.fall(0.0)
    if meet(edit drop, jar) { return drop }
  }

  none
}

fn standing(liquid: Size) -> Jar { Jar(Pose.standing_at(0.0), Contents(liquid)) }

test "a drop through the mouth lands at the surface" {
  // 6,400 units are 10 cm deep, on a bottom that's 1.6 thick. A drop moves 2.4 cm in its last tick.
  drop = landing(standing(6400), 3.0, 90.0) else panic("it missed")
  expect 9.2 < drop.position.y <= 11.6
  expect drop.velocity.y < -280.0
}

test "a drop that's outside the mouth misses, even if it's flung at the wall" {
  expect landing(standing(6400), 9.0, 22.0) is none
  expect landing(standing(6400), -14.0, 15.0, sideways: 400.0) is none
}

test "a drop that hits the inside wall stays in, but loses its speed" {
  drop = landing(standing(640), 0.0, 22.0, sideways: 75.0) else panic("it missed")
  expect drop.position.x.is_near(7.8, 0.3) and drop.velocity.length() < 140.0
}

test "the cup catches a drop that's over its mouth, and no other" {
  side = each(-1.0, 1.0)
  expect landing(empty_cup(), side * 4.9, 9.0) is not none
  expect landing(empty_cup(), side * 5.5, 9.0) is none
  expect landing(empty_cup(), side * 9.0, 5.0, sideways: side * -400.0) is none
}

fn splashes(speed: F64, head: F64) -> Int {
  var count = 0
  for born in 0..1000 {
    portion = Portion { liquid: 9 }
    drop = Drop { portion, form: :thread, position: xy(0.0, 9.0), velocity: xy(0.0, -speed), born }
    if splash(drop, head, 0) is not none { count += 1 }
  }

  count
}

test "only a hard landing on a thin head splashes" {
  expect splashes(180.0, 0.0) == 0
  expect 450 < splashes(340.0, 0.0) < 550
  expect splashes(340.0, 6.0) == 0
}

test "liquid plunges through a head, and a clump settles on top of it" {
  // The liquid comes up to 9.6 cm above the floor, and the froth to 17.6.
  (form, level) = each((Form.thread, 9.6), (Form.bead, 9.6), (Form.clump, 17.6))
  jar = Jar(Pose.standing_at(0.0), Contents(5120, froth: 1280))
  for (offset, has_landed) in [(0.1, false), (-0.1, true)] {
    position = xy(2.0, level + offset)
    var drop = Drop { portion: Portion {}, form, position, velocity: xy(0.0, -50.0), born: 0 }
    expect meet(edit drop, jar) == has_landed
  }
}

// How deep a point is inside a jar's hollow, or none if it's outside that.
fn depth_in(jar: Jar, point: Vector) -> F64? {
  local = jar.pose().to_jar(point)
  if local.x.abs() <= Shape.jar.radius and -Shape.jar.depth < local.y <= 0.0 {
    -local.y
  } else {
    none
  }
}

fn is_same(a: Drop, b: Drop) -> Bool {
  a.born == b.born and a.source == b.source and (a.form == :clump) == (b.form == :clump)
}

fn are_passing(kitchen: Kitchen) -> Bool {
  Glaze.all.any(glaze => {
    (one, other) = (kitchen.jar(glaze).pose(), kitchen.jar(glaze.other()).pose())
    one.covers(other.to_room(xy(0.0, -10.0)))
      or other.corners().any(corner => one.covers(corner, margin: 0.5))
  })
}

// A brisk person gets a jar to chocolate that's still in the air.
type Brief = Int where 0 <= it <= 50

test "chocolate that's well inside a jar only gets out by its mouth" (moves: [(Move, Brief); 10]) {
  set_time_limit(120s)
  var bench = Bench()
  bench.perform([(:lift(110), 200), (:pour, 200), (:grab(:red), 200)])

  var inside = List<(Glaze, Drop)>()
  for (move, ticks) in moves {
    bench.make(move)
    for _ in 0..ticks {
      // A tick moves the drops first, and the jars after them.
      jars = copy bench.kitchen
      _ = bench.step()

      // While the jars pass in front of each other, a drop that's on both can only stay in one.
      if are_passing(jars) { inside.clear() }
      for (glaze, earlier) in inside {
        drop = bench.kitchen.drops.first_where(drop => is_same(drop, earlier)) else continue
        jar = jars.jar(glaze)
        expect depth_in(jar, drop.position) is not none or jar.pose().to_jar(drop.position).y > -5.0
      }

      inside.clear()
      for drop in bench.kitchen.drops {
        // Two splashes of the same tick can't be told apart.
        if bench.kitchen.drops.count(other => is_same(other, drop)) > 1 { continue }
        for glaze in Glaze.all {
          if depth_in(jars.jar(glaze), drop.position) is some(deep) and deep > 5.0 {
            inside.push((glaze, drop))
          }
        }
      }
    }
  }
}
