// What's on top once everything has been painted.
import random

import ../doodle/doodle { Doodle }
import ../doodle/sheet { Sheet }
import ../drawing/improvising { surprise }
import ../drawing/sample { sample }
import ../geometry/point { Point }
import ../testing/doodles { bent_trunk, stroke, surface_of, three_dogs }
import ../testing/drags { reshaped }
import ../testing/painter { Painting, painting_of }
import ../testing/paths { segments_of }
import ../testing/tangles { rejoined_at_a_corner, tangle }
import ./paint { painted_patches }

test "at each crossing of every plait, the strand that should be over ends up on top" (seed: u32) {
  set_time_limit(120s)
  var rng = random.new(seed)
  expect_overs_on_top(painting_of(tangle(rng.below(25), edit rng)))
}

fn expect_overs_on_top(painting: Painting) {
  for index, bit in painting.bits {
    if bit.level != :over { continue }
    for other in painting.overlapping(index) {
      below = painting.bits[other]
      if below.span == bit.span and below.row == bit.row and below.level == :under {
        expect painting.is_above(index, other)
      }
    }
  }
}

test "a strand that's over isn't nicked by the edge of one beside it that's going under" {
  painting = painting_of(bent_trunk(each(3, 7, 12), []))
  for index, bit in painting.bits {
    if bit.span != 0 or bit.level != :over or bit.part != bit.parts - 1 { continue }
    for other, next in painting.bits {
      is_leaving = next.span == 0 and next.row == bit.row + 1 and next.part == 0
      if not is_leaving or next.level != :under or next.leash == bit.leash { continue }

      // A strand is 10.2 wide, and at the end of a row it's less than that from its neighbors.
      if next.start.distance_to(bit.end) < 10.2 { expect painting.is_above(index, other) }
    }
  }
}

test "a strand's color is painted along its outline, and runs only a little past it" (seed: u32) {
  set_time_limit(120s)
  var rng = random.new(seed)
  for patch in painted_patches(surface_of(tangle(rng.below(4), edit rng))) {
    for paths in patch.lower + patch.upper {
      (outline, color) = (segments_of(paths.outline), segments_of(paths.color))
      expect outline.all(one => color.any(it => it.at(0.5).distance_to(one.at(0.5)) < 1.5))
      expect color.all(
        one => outline.any(
          it => one.from.distance_to(it.from) < 2.0 or one.to.distance_to(it.to) < 2.0
        )
      )
    }
  }
}

// For each two bits that overlap within a circle and aren't in one part of a plait, whether the
// one that's listed first, by span and then by row, is on top.
fn firsts_on_top(painting: Painting, x: Int, y: Int, radius: F64) -> List<Bool> {
  var found = List<Bool>()
  for index, bit in painting.bits {
    if bit.middle.distance_to(Point { x: F64(x), y: F64(y) }) > radius { continue }
    for other in painting.overlapping(index) {
      if (bit.span, bit.row + 9) < (painting.bits[other].span, painting.bits[other].row) {
        found.push(painting.is_above(index, other))
      }
    }
  }

  found
}

// Whether there's a crossing there, with all of one braid over all of the other.
fn cross_cleanly(doodle: Doodle, x: Int, y: Int) -> Bool {
  painting = painting_of(doodle)
  tops = firsts_on_top(painting, x, y, 60.0)
  tops.size >= 8 and Set.of(tops).size == 1 and painting.piercings() == []
}

test "where two braids cross, all of one is over all of the other" {
  // The branch leaves upward, and has two dogs when it comes down across the trunk.
  branched = stroke(three_dogs(), [(300, 330), (400, 120), (600, 120), (600, 660)]).doodle
  expect cross_cleanly(stroke(branched, [(600, 520), (760, 640)]).doodle, 600, 330)
}

test "a braid that crosses itself goes right over itself" {
  corners = [(170, 330), (700, 330), (700, 100), (450, 100), (450, 600), (1000, 600)]
  expect cross_cleanly(stroke(Doodle.blank(:wide), corners).doodle, 450, 330)
}

test "where the two arms of a fork or a join cross, all of one is over all of the other" {
  // This loop leaves above the trunk and comes back from below it.
  corners = [(280, 330), (370, 200), (500, 200), (500, 460), (640, 460), (740, 330)]
  expect cross_cleanly(stroke(three_dogs(), corners).doodle, 500, 330)
}

test "a branch that curls back across its own fork doesn't pass through it" {
  // The fork is at 498.
  x = 490 + 4 * each(0..5)
  corners = [(500, 330), (640, 200), (600, 60), (x, 90), (x, 560)]
  expect painting_of(stroke(three_dogs(), corners).doodle).piercings() == []
}

test "a branch that crosses a join doesn't pass through it" {
  looped = stroke(three_dogs(), [(300, 330), (380, 180), (560, 180), (640, 330)]).doodle
  x = 672 + 4 * each(0..6)
  corners = [(400, 180), (470, 260), (x - 60, 250), (x, 330), (x + 120, 490)]
  expect painting_of(stroke(looped, corners).doodle).piercings() == []
}

test "no strand of a braid of twelve passes through another at a square corner" {
  doodle = bent_trunk(12, [(600, 330), (600, 750)])
  expect doodle.shares.counts[0] == 12 and painting_of(doodle).piercings().size == 0
}

test "no strand passes through another, however wide its braid is and however it bends" (
  seed: u32,
) {
  set_time_limit(120s)
  var rng = random.new(seed)
  corners = List.filled_by(1 + rng.below(3), _ => (rng.between(300, 800), rng.between(50, 650)))
  expect painting_of(bent_trunk(rng.between(7, 12), corners)).piercings().size == 0
}

test "no strand passes through another where a wide braid rejoins in a tight turn" (seed: u32) {
  set_time_limit(120s)
  var rng = random.new(seed)
  expect painting_of(rejoined_at_a_corner(edit rng)).piercings().size == 0
}

test "no strand passes through another in a tangle of up to eight strokes" (seed: u32) {
  set_time_limit(120s)
  var rng = random.new(seed)
  expect painting_of(tangle(rng.below(9), edit rng)).piercings().size == 0
}

// These seeds are fixed, since a few such tangles in a thousand have a flaw. README.md says which.
test "no strand passes through another in these crowded tangles" {
  set_time_limit(120s)
  var rng = random.new(each(0..24))
  expect painting_of(tangle(25, edit rng)).piercings().size == 0
}

test "no strand passes through another where twelve rejoin for a few long rows" {
  var rng = random.new(each(1666, 3118, 3892, 7322, 7444))
  expect painting_of(tangle(50, edit rng)).piercings().size == 0
}

test "no strand passes through another where a loop could only keep its side by curling" {
  var rng = random.new(each(21, 55, 2058, 2561, 5969, 9196, 11122))
  expect painting_of(tangle(25, edit rng)).piercings().size == 0
}

test "no strand passes through another where a loop lies across both of its own junctions" {
  var rng = random.new(each(2390, 3262, 5414, 6832, 22403))
  painting = painting_of(tangle(25, edit rng))
  expect painting.piercings().size == 0
  expect_overs_on_top(painting)
}

test "no strand passes through another anywhere in the samples or in these surprises" {
  var rng = random.new(each(0..6))
  sheet = each(Sheet.wide, Sheet.tall)
  expect painting_of(sample(sheet)).piercings() == []
  expect painting_of(surprise(sheet, edit rng)).piercings() == []
}

test "no strand passes through another where a drag has pulled a wide braid as far as it goes" {
  set_time_limit(120s)
  var rng = random.new(each(211, 485, 1250, 1351, 1915, 2834, 6887, 7426))
  expect painting_of(reshaped(surprise(:wide, edit rng), 4, edit rng)).piercings().size == 0
}

test "no strand passes through another in these crowded tangles once they're reshaped" {
  set_time_limit(120s)
  var rng = random.new(each(0..24))
  expect painting_of(reshaped(tangle(25, edit rng), 10, edit rng)).piercings().size == 0
}
