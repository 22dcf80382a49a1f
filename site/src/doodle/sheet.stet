import json { Json }

import ../geometry/point { Point, Pose, turn_between }

// The shape of the page that a doodle was begun on. Its top left corner is at the origin.
pub table Sheet | width: F64 | height: F64 | hand: Point {
  wide          | 1280.0     | 700.0       | Point { x: 170.0, y: 330.0 }
  tall          | 640.0      | 1040.0      | Point { x: 165.0, y: 125.0 }
}

pub Sheet is Json

pub fn Sheet.middle(self) -> Point { Point { x: @width / 2.0, y: @height / 2.0 } }

// The trunk sets off toward a point, but never back through the walker, who faces right.
pub fn Sheet.setting_off(self, toward: Point) -> Pose {
  Pose { at: @hand, angle: (toward - @hand).angle().clamp(-0.9, 0.9) }
}

// A stroke that starts anywhere on the walker counts as starting at the hand.
pub fn Sheet.is_at_hand(self, point: Point) -> Bool {
  offset = point - @hand
  -140.0 < offset.x < 56.0
    and -110.0 < offset.y < 150.0
    and (offset.x < 0.0 or offset.length() < 56.0)
}
