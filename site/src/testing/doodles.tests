// Helpers that draw particular doodles. On a wide sheet, the hand is at (170, 330).
import ../doodle/doodle { Doodle }
import ../doodle/layout { Layout }
import ../drawing/stroke { Drawn, draw }
import ../geometry/point { Point }
import ../picture/surface { Surface }
import ../rules/leash { Leash }

pub fn points_of(corners: [(Int, Int)]) -> List<Point> {
  corners.map(((x, y)) => Point { x: F64(x), y: F64(y) })
}

pub fn surface_of(doodle: Doodle) -> Surface { Surface.of(Layout.of(doodle)) }

pub fn stroke(doodle: Doodle, corners: [(Int, Int)]) -> Drawn {
  draw(surface_of(doodle), points_of(corners))
}

// A straight trunk to the red dog at (1002, 330), with the blue dog above it and the yellow below.
pub fn three_dogs() -> Doodle {
  drawn = stroke(Doodle.blank(:wide), [(170, 330), (1002, 330)]) catch _ { panic("it was refused") }
  drawn.doodle
}

// The same, with the red dog at (1098, 330).
pub fn the_line() -> Doodle {
  drawn = stroke(Doodle.blank(:wide), [(170, 330), (1100, 330)]) catch _ { panic("it was refused") }
  drawn.doodle
}

// The line, and a branch from (370, 330) to the green dog at (500, 120).
pub fn with_mochi() -> Doodle { stroke(the_line(), [(400, 330), (500, 120)]).doodle }

// The line, and a loop above it from (266, 330) to (642, 330).
pub fn with_the_loop() -> Doodle {
  stroke(the_line(), [(300, 330), (380, 150), (520, 150), (600, 330)]).doodle
}

// A trunk that goes round these corners, and then straight on until all its dogs have left it.
pub fn bent_trunk(dogs: Int, corners: [(Int, Int)]) -> Doodle {
  way = [(170, 330)].list() + corners.list() + [(1000, 750), (2000, 750)]
  var doodle = stroke(Doodle.blank(:wide), way).doodle
  for index in 0..dogs - 3 {
    x = 1780 - index * 70
    doodle = stroke(doodle, [(x, 750), (x + 10, if index % 2 == 0 { 520 } else { 980 })]).doodle
  }

  doodle
}

// Mochi's leash comes down x = 600, and passes under a basket weave of six.
pub fn with_a_hidden_leash() -> Doodle {
  var doodle = stroke(the_line(), [(300, 330), (400, 120), (600, 120), (600, 600)]).doodle
  for (from, to) in [(880, (900, 100)), (860, (900, 600)), (830, (810, 90))] {
    doodle = stroke(doodle, [(from, 330), to]).doodle
  }

  doodle
}

// Where a dog's collar is seen. Here and below, the dog has to be out.
pub fn collar_of(layout: Layout, leash: Leash) -> Point {
  layout.place_of(leash) else panic("{leash.dog} is missing")
}

// The span that ends at a dog.
pub fn span_to(doodle: Doodle, leash: Leash) -> Int {
  doodle.span_of(leash) else panic("{leash.dog} is missing")
}
