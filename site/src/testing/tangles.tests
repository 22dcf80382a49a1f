// Helpers that draw doodles at random.
import random { Rng }

import ../doodle/doodle { Doodle }
import ../doodle/layout { Layout }
import ../drawing/stroke { draw }
import ../geometry/point { Point }
import ../picture/surface { Surface }
import ./doodles { bent_trunk, points_of, surface_of, three_dogs }

// A stroke that starts on a braid, and either ends on one or is left loose. The numbers choose.
pub data Scribble { from: (u8, u8), corners: [(u8, u8); 2], to: (u8, u8)? }

pub fn scribbled(scribbles: [Scribble]) -> Doodle {
  var doodle = three_dogs()
  for scribble in scribbles {
    layout = Layout.of(doodle)
    var points: List<Point> = [on_a_braid(layout, scribble.from)]
    points.append(scribble.corners.map(((x, y)) => Point { x: F64(x) * 5.0, y: F64(y) * 3.0 }))
    if scribble.to is some(to) { points.push(on_a_braid(layout, to)) }
    drawn = draw(Surface.of(layout), points) catch _ { continue }
    doodle = drawn.doodle
  }

  doodle
}

fn on_a_braid(layout: Layout, choice: (u8, u8)) -> Point {
  layout.spines[choice.0 % layout.spines.size].pose_at(F64(choice.1) / 255.0).at
}

// A short, sharp stroke of the kind that's hardest to follow. It starts on a braid or at a dog,
// and half the time it ends on a braid that's close by.
pub fn jab(layout: Layout, edit rng: Rng) -> List<Point> {
  spine = layout.spines[rng.below(layout.spines.size)]
  start = spine.pose_at(min(rng.float() * 1.1, 1.0)).at
  reach = 100.0 + 250.0 * rng.float()
  var points: List<Point> = [start]
  for _ in 0..=rng.below(3) { points.push(near(start, reach, edit rng)) }
  if rng.chance(0.5) {
    target = near(start, reach, edit rng)
    other = layout.spines.min_by(it => it.distance_to(target)) else panic("there's a trunk")
    points.push(other.poses[other.nearest(target)].at)
  }

  points
}

pub fn near(middle: Point, reach: F64, edit rng: Rng) -> Point {
  middle + Point { x: 2.0 * rng.float() - 1.0, y: 2.0 * rng.float() - 1.0 } * reach
}

// Scribbles tend to be long and far apart. This crowds its junctions and crossings together, on a
// trunk that may have hairpins and loops.
pub fn tangle(jabs: Int, edit rng: Rng) -> Doodle {
  bends = List.filled_by(rng.below(4), _ => (rng.between(300, 900), rng.between(50, 650)))
  trunk = doodles.stroke(Doodle.blank(:wide), [(170, 330)].list() + bends + [(1002, 330)]) catch _ {
    panic("it was refused")
  }

  var doodle = trunk.doodle
  for _ in 0..jabs {
    layout = Layout.of(doodle)
    drawn = draw(Surface.of(layout), jab(layout, edit rng)) catch _ { continue }
    doodle = drawn.doodle
  }

  doodle
}

// A wide braid with a loop that rejoins it near a square or sharper corner, and a branch soon after
// that.
pub fn rejoined_at_a_corner(edit rng: Rng) -> Doodle {
  var doodle = bent_trunk(rng.between(8, 11), [(600, 330), (rng.between(300, 600), 750)])
  trunk = copy doodle.lines[0]
  corner = trunk.nearest(Point { x: 600.0, y: 330.0 })
  end = trunk.poses[corner + rng.between(-12, 8)]
  start = trunk.poses[corner + rng.between(-4, 12)]
  way = if rng.chance(0.5) { 1.0 } else { -1.0 }
  strokes: List<List<Point>> = [
    points_of([(280, 330), (340, 150), (480, 150)]) + [end.at],
    [start.at, start.ahead(80.0) + (start.beside(250.0 * way) - start.at)],
  ]

  for points in strokes {
    drawn = draw(surface_of(doodle), points) catch _ { continue }
    doodle = drawn.doodle
  }

  doodle
}
