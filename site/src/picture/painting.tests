// What's on top once everything has been painted.
import random

import ../doodle/doodle { Doodle }
import ../doodle/layout { Layout }
import ../doodle/strokes { stroke, tangle, three_dogs }
import ../geometry/point { Point }
import ./painter { Painting, coats_of }
import ./patch { patches_of }
import ./paths { segments_of }

fn painting_of(doodle: Doodle) -> Painting {
  layout = Layout.of(doodle)
  Painting.of(layout, coats_of(layout))
}

test "at each crossing of every plait, the strand that should be over ends up on top" (seed: u32) {
  set_time_limit(120s)
  var rng = random.new(seed)
  painting = painting_of(tangle(rng.below(25), edit rng))
  for index, bit in painting.bits {
    if bit.level != :over { continue }
    for other in painting.overlapping(index) {
      below = painting.bits[other]
      if below.span == bit.span and below.row == bit.row and below.level == :under {
        expect painting.is_above(index, other)
      }
    }
  }
}

test "a strand's color is painted along its outline, and runs only a little past it" (seed: u32) {
  set_time_limit(120s)
  var rng = random.new(seed)
  for patch in patches_of(Layout.of(tangle(rng.below(4), edit rng))) {
    for paths in patch.lower + patch.upper {
      (outline, color) = (segments_of(paths.outline), segments_of(paths.color))
      expect outline.all(one => color.any(it => it.at(0.5).distance_to(one.at(0.5)) < 1.5))
      expect color.all(
        one => outline.any(
          it => one.from.distance_to(it.from) < 2.0 or one.to.distance_to(it.to) < 2.0
        )
      )
    }
  }
}

// For each two bits that overlap within a circle and aren't in one stretch of plait, whether the
// one that's listed first, by span and then by row, is on top.
fn firsts_on_top(painting: Painting, x: Int, y: Int, radius: F64) -> List<Bool> {
  var found = List<Bool>()
  for index, bit in painting.bits {
    if bit.middle.distance_to(Point { x: F64(x), y: F64(y) }) > radius { continue }
    for other in painting.overlapping(index) {
      if (bit.span, bit.row + 9) < (painting.bits[other].span, painting.bits[other].row) {
        found.push(painting.is_above(index, other))
      }
    }
  }

  found
}

// Whether there's a crossing there, with all of one braid over all of the other.
fn cross_cleanly(doodle: Doodle, x: Int, y: Int) -> Bool {
  painting = painting_of(doodle)
  tops = firsts_on_top(painting, x, y, 60.0)
  tops.size >= 8 and Set.of(tops).size == 1 and painting.piercings() == []
}

test "where two braids cross, all of one is over all of the other" {
  // The branch leaves upward, and has two dogs when it comes down across the trunk.
  branched = stroke(three_dogs(), [(300, 330), (400, 120), (600, 120), (600, 660)]).doodle
  expect cross_cleanly(stroke(branched, [(600, 520), (760, 640)]).doodle, 600, 330)
}

test "a braid that crosses itself goes right over itself" {
  corners = [(170, 330), (700, 330), (700, 100), (450, 100), (450, 600), (1000, 600)]
  expect cross_cleanly(stroke(Doodle.blank(:wide), corners).doodle, 450, 330)
}

test "where the two arms of a fork or a join cross, all of one is over all of the other" {
  // This loop leaves above the trunk and comes back from below it.
  corners = [(280, 330), (370, 200), (500, 200), (500, 460), (640, 460), (740, 330)]
  expect cross_cleanly(stroke(three_dogs(), corners).doodle, 500, 330)
}
