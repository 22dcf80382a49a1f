// Helpers that draw doodles for tests. On a wide sheet, the hand is at (170, 330).
import random { Rng }

import ../geometry/point { Point }
import ./doodle { Doodle }
import ./layout { Layout }
import ./stroke { Drawn, draw }

pub fn points_of(corners: [(Int, Int)]) -> List<Point> {
  corners.map(((x, y)) => Point { x: F64(x), y: F64(y) })
}

pub fn stroke(doodle: Doodle, corners: [(Int, Int)]) -> Drawn {
  draw(Layout.of(doodle), points_of(corners))
}

// A straight trunk to the red dog at (1002, 330), with the blue dog above it and the yellow below.
pub fn three_dogs() -> Doodle {
  drawn = stroke(Doodle.blank(:wide), [(170, 330), (1002, 330)]) catch _ { panic("it was refused") }
  drawn.doodle
}

// The same, with the red dog at (1098, 330).
pub fn the_line() -> Doodle {
  drawn = stroke(Doodle.blank(:wide), [(170, 330), (1100, 330)]) catch _ { panic("it was refused") }
  drawn.doodle
}

// The line, and a branch from (370, 330) to the green dog at (500, 120).
pub fn with_mochi() -> Doodle { stroke(the_line(), [(400, 330), (500, 120)]).doodle }

// The line, and a loop above it from (266, 330) to (642, 330).
pub fn with_the_loop() -> Doodle {
  stroke(the_line(), [(300, 330), (380, 150), (520, 150), (600, 330)]).doodle
}

// A stroke that starts on a braid, and either ends on one or is left loose. The numbers choose.
pub data Scribble { from: (u8, u8), corners: [(u8, u8); 2], to: (u8, u8)? }

pub fn scribbled(scribbles: [Scribble]) -> Doodle {
  var doodle = three_dogs()
  for scribble in scribbles {
    layout = Layout.of(doodle)
    var points: List<Point> = [on_a_braid(layout, scribble.from)]
    points.append(scribble.corners.map(((x, y)) => Point { x: F64(x) * 5.0, y: F64(y) * 3.0 }))
    if scribble.to is some(to) { points.push(on_a_braid(layout, to)) }
    drawn = draw(layout, points) catch _ { continue }
    doodle = drawn.doodle
  }

  doodle
}

fn on_a_braid(layout: Layout, choice: (u8, u8)) -> Point {
  layout.spines[choice.0 % layout.spines.size].pose_at(F64(choice.1) / 255.0).at
}

// A short, sharp stroke of the kind that's hardest to follow. It starts on a braid or at a dog,
// and half the time it ends on a braid that's close by.
pub fn jab(layout: Layout, edit rng: Rng) -> List<Point> {
  spine = layout.spines[rng.below(layout.spines.size)]
  start = spine.pose_at(min(rng.float() * 1.1, 1.0)).at
  reach = 100.0 + 250.0 * rng.float()
  var points: List<Point> = [start]
  for _ in 0..=rng.below(3) { points.push(near(start, reach, edit rng)) }
  if rng.chance(0.5) {
    target = near(start, reach, edit rng)
    other = layout.spines.min_by(it => it.distance_to(target)) else panic("there's a trunk")
    points.push(other.poses[other.nearest(target)].at)
  }

  points
}

pub fn near(middle: Point, reach: F64, edit rng: Rng) -> Point {
  middle + Point { x: 2.0 * rng.float() - 1.0, y: 2.0 * rng.float() - 1.0 } * reach
}

// A trunk that goes round these corners, and then straight on until all its dogs have left it.
pub fn bent_trunk(dogs: Int, corners: [(Int, Int)]) -> Doodle {
  way = [(170, 330)].list() + corners.list() + [(1000, 750), (2000, 750)]
  var doodle = stroke(Doodle.blank(:wide), way).doodle
  for index in 0..dogs - 3 {
    x = 1780 - index * 70
    doodle = stroke(doodle, [(x, 750), (x + 10, if index % 2 == 0 { 520 } else { 980 })]).doodle
  }

  doodle
}

// Scribbles tend to be long and far apart. This crowds its junctions and crossings together, on a
// trunk that may have hairpins and loops.
pub fn tangle(jabs: Int, edit rng: Rng) -> Doodle {
  bends = List.filled_by(rng.below(4), _ => (rng.between(300, 900), rng.between(50, 650)))
  trunk = stroke(Doodle.blank(:wide), [(170, 330)].list() + bends + [(1002, 330)]) catch _ {
    panic("it was refused")
  }

  var doodle = trunk.doodle
  for _ in 0..jabs {
    layout = Layout.of(doodle)
    drawn = draw(layout, jab(layout, edit rng)) catch _ { continue }
    doodle = drawn.doodle
  }

  doodle
}

// A wide braid with a loop that rejoins it near a square or sharper corner, and a branch soon after
// that.
pub fn rejoined_at_a_corner(edit rng: Rng) -> Doodle {
  var doodle = bent_trunk(rng.between(8, 11), [(600, 330), (rng.between(300, 600), 750)])
  trunk = copy doodle.lines[0]
  corner = trunk.nearest(Point { x: 600.0, y: 330.0 })
  end = trunk.poses[corner + rng.between(-12, 8)]
  start = trunk.poses[corner + rng.between(-4, 12)]
  way = if rng.chance(0.5) { 1.0 } else { -1.0 }
  strokes: List<List<Point>> = [
    points_of([(280, 330), (340, 150), (480, 150)]) + [end.at],
    [start.at, start.ahead(80.0) + (start.beside(250.0 * way) - start.at)],
  ]

  for points in strokes {
    drawn = draw(Layout.of(doodle), points) catch _ { continue }
    doodle = drawn.doodle
  }

  doodle
}

// Mochi's leash comes down x = 600, and passes under a basket weave of six.
pub fn with_a_hidden_leash() -> Doodle {
  var doodle = stroke(the_line(), [(300, 330), (400, 120), (600, 120), (600, 600)]).doodle
  for (from, to) in [(880, (900, 100)), (860, (900, 600)), (830, (810, 90))] {
    doodle = stroke(doodle, [(from, 330), to]).doodle
  }

  doodle
}
