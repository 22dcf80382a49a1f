// Helpers that reshape doodles, by a given drag or at random.
import random { Rng }

import ../doodle/doodle { Doodle }
import ../doodle/draft { Spot }
import ../doodle/dragging { Drag, Grip }
import ../doodle/handles { handles_of }
import ../doodle/layout { Layout }
import ../doodle/pruning { severed }
import ../geometry/point { Point }
import ../picture/picking { grip_at }
import ../picture/surface { Surface }
import ./doodles { points_of, span_to }
import ./tangles { near }

// A drag that takes hold at the first of these points, and goes to each of the rest.
pub fn dragged(doodle: Doodle, corners: [(Int, Int)]) -> Drag {
  (layout, points) = (Layout.of(doodle), points_of(corners))
  var drag = Drag(layout, grip_at(Surface.of(layout), points[0]) else panic("nothing is there"))
  for point in points[1..] { drag = drag.moved_to(point - points[0]) }
  drag
}

pub fn any_grip(doodle: Doodle, edit rng: Rng) -> Grip {
  (handles, dogs) = (handles_of(doodle), doodle.dogs())
  kind = rng.below(3)
  if kind == 0 and not handles.is_empty() { return :handle(handles[rng.below(handles.size)]) }
  if kind == 1 {
    leash = dogs[rng.below(dogs.size)]
    span = span_to(doodle, leash)
    return :dog(leash, Spot { span, index: doodle.lines[span].steps() })
  }

  span = rng.weighted(doodle.lines.map(line => line.length())) else panic("there's a trunk")
  :stretch(Spot { span, index: rng.below(doodle.lines[span].steps()) })
}

// A drag of up to three moves, which often goes until it's stopped. It comes with its last offset.
pub fn tug(doodle: Doodle, grip: Grip, edit rng: Rng) -> (Drag, Point) {
  var drag = Drag(Layout.of(doodle), grip), offset = Point {}
  reach = 30.0 + 250.0 * rng.float()
  for _ in 0..=rng.below(3) {
    offset = near(offset, reach, edit rng)
    drag = drag.moved_to(offset)
  }

  (drag, offset)
}

// One change in ten is a cut, unless it would leave nothing.
pub fn reshaped(doodle: Doodle, changes: Int, edit rng: Rng) -> Doodle {
  var changed = copy doodle
  for _ in 0..changes {
    next = if rng.chance(0.1) {
      severed(changed, rng.below(changed.lines.size))
    } else {
      grip = any_grip(changed, edit rng)
      tug(changed, grip, edit rng).0.shape.doodle
    }

    if not next.is_blank() { changed = next }
  }

  changed
}
