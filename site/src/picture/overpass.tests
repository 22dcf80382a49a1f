import random

import ../doodle/doodle { Doodle }
import ../doodle/strokes { bent_trunk, stroke, tangle, the_line }
import ./patch { patches_of }

// The points of the strips that are at least this dark.
fn shaded(doodle: Doodle, darkness: F64) -> List<Point> {
  strips =
    patches_of(Layout.of(doodle)).flat_map(it => it.shadow).filter(it => it.darkness >= darkness)
  corners = strips.map(it => it.path).join("").replace("M", "L").split('L').list()[1..].list()
  corners.map(corner => {
    numbers = corner.split(' ').list().filter_map(it => it.to_float())
    Point { x: numbers[0], y: numbers[1] }
  })
}

test "a wide braid that crosses itself has a dark shadow along both edges of the part on top" {
  set_time_limit(120s)

  // It goes along y = 330, and later comes down over that at x = 450.
  dark = shaded(bent_trunk(12, [(700, 330), (700, 100), (450, 100), (450, 750)]), 0.5)
  for y in 290..=370 by 10 {
    for x in [398.0, 502.0] {
      expect dark.any(it => it.distance_to(Point { x, y: F64(y) }) < 5.0)
    }
  }

  expect dark.all(it => (it.x - 450.0).abs() > 40.0 and (it.y - 330.0).abs() < 55.0)
}

test "a branch that crosses the trunk shades the trunk" {
  dark = shaded(stroke(the_line(), [(300, 330), (400, 540), (600, 540), (600, 60)]).doodle, 0.5)
  expect dark.any(it => it.x < 598.0) and dark.any(it => it.x > 602.0)
  expect dark.all(it => it.distance_to(Point { x: 600.0, y: 330.0 }) < 26.0)
}

test "the arms of a junction don't shade each other, and nor does a tight turn shade itself" {
  set_time_limit(120s)
  looped = stroke(the_line(), [(300, 330), (380, 150), (520, 150), (600, 330)]).doodle
  expect shaded(each(looped, bent_trunk(12, [(600, 330), (600, 750)])), 0.0) == []
}

test "a shadow falls on a braid, and not on the lawn" (seed: u32) {
  set_time_limit(120s)
  var rng = random.new(seed)
  doodle = tangle(rng.below(12), edit rng)
  layout = Layout.of(doodle)
  for point in shaded(doodle, 0.0) {
    expect any span, spine in layout.spines {
      spine.passes_within(layout.half_width(span) + 10.0, point)
    }
  }
}
