// The part of the page that's in view. It's the doodle's sheet, grown evenly on all sides if the
// doodle has spilled over an edge.
import ../doodle/layout { Layout }
import ../geometry/point { Point }

// The room that a dog, or a braid, needs round its middle.
const margin = Point { x: 52.0, y: 68.0 }

pub data Frame { middle: Point, size: Point }

pub fn Frame.around(layout: Layout) -> Frame {
  middle = layout.doodle.sheet.middle()
  var reach = copy middle
  for spine in layout.spines {
    for pose in spine.poses {
      reach.x = max(reach.x, (pose.at.x - middle.x).abs() + margin.x)
      reach.y = max(reach.y, (pose.at.y - middle.y).abs() + margin.y)
    }
  }

  Frame { middle, size: reach * 2.0 }
}

pub fn Frame.mix(self, other: Frame, share: F64) -> Frame {
  Frame { middle: @middle.mix(other.middle, share), size: @size.mix(other.size, share) }
}

fn Frame.corner(self) -> Point { @middle - @size / 2.0 }

pub fn Frame.view_box(self) -> Text { "{@corner().x} {@corner().y} {@size.x} {@size.y}" }

// The point that's under a pixel, when the frame is fitted into the middle of a box. A pixel that's
// outside the box counts as on its edge.
pub fn Frame.point_under(self, pixel: Point, box: Point) -> Point {
  inside = Point { x: pixel.x.clamp(0.0, box.x), y: pixel.y.clamp(0.0, box.y) }
  @middle + (inside - box / 2.0) * max(@size.x / max(box.x, 1.0), @size.y / max(box.y, 1.0))
}

test "a pixel is found in a box that's wider than the frame" {
  frame = Frame { middle: Point { x: 100.0, y: 50.0 }, size: Point { x: 200.0, y: 100.0 } }
  box = Point { x: 800.0, y: 200.0 }
  expect frame.point_under(Point { x: 200.0, y: 0.0 }, box) == Point {}
  expect frame.point_under(Point { x: 900.0, y: 150.0 }, box) == Point { x: 300.0, y: 75.0 }
}
