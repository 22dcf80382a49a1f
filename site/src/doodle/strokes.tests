// Helpers that draw doodles for tests. On a wide sheet, the hand is at (170, 330).
import ../geometry/point { Point }
import ./doodle { Doodle }
import ./layout { Layout }
import ./stroke { Drawn, draw }

pub fn stroke(doodle: Doodle, corners: [(Int, Int)]) -> Drawn {
  draw(Layout.of(doodle), corners.map(((x, y)) => Point { x: F64(x), y: F64(y) }))
}

// A straight trunk to the red dog at (1002, 330), with the blue dog above it and the yellow below.
pub fn three_dogs() -> Doodle {
  drawn = stroke(Doodle.blank(:wide), [(170, 330), (1002, 330)]) catch _ { panic("it was refused") }
  drawn.doodle
}

// A stroke that starts on a braid, and either ends on one or is left loose. The numbers choose.
pub data Scribble { from: (u8, u8), corners: [(u8, u8); 2], to: (u8, u8)? }

pub fn scribbled(scribbles: [Scribble]) -> Doodle {
  var doodle = three_dogs()
  for scribble in scribbles {
    layout = Layout.of(doodle)
    var points: List<Point> = [on_a_braid(layout, scribble.from)]
    points.append(scribble.corners.map(((x, y)) => Point { x: F64(x) * 5.0, y: F64(y) * 3.0 }))
    if scribble.to is some(to) { points.push(on_a_braid(layout, to)) }
    drawn = draw(layout, points) catch _ { continue }
    doodle = drawn.doodle
  }

  doodle
}

fn on_a_braid(layout: Layout, choice: (u8, u8)) -> Point {
  layout.spines[choice.0 % layout.spines.size].pose_at(F64(choice.1) / 255.0).at
}
