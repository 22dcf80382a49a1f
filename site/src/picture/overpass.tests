import random

import ../doodle/doodle { Doodle }
import ../doodle/sheet { Sheet }
import ../drawing/improvising { surprise }
import ../testing/doodles { bent_trunk, stroke, surface_of, the_line }
import ../testing/painter { Bit, painting_of }
import ../testing/paths { points_in }
import ../testing/tangles { tangle }
import ./paint { painted_patches }

// The points of the strips that are at least this dark.
fn shaded(doodle: Doodle, darkness: F64) -> List<Point> {
  strips = painted_patches(surface_of(doodle)).flat_map(it => it.shadow)
  strips.filter(it => it.darkness >= darkness).flat_map(it => points_in(it.path))
}

test "a wide braid that crosses itself has a dark shadow along both edges of the part on top" {
  set_time_limit(120s)

  // It goes along y = 330, and later comes down over that at x = 450.
  dark = shaded(bent_trunk(12, [(700, 330), (700, 100), (450, 100), (450, 750)]), 0.5)
  for y in 290..=370 by 10 {
    for x in [398.0, 502.0] {
      expect dark.any(it => it.distance_to(Point { x, y: F64(y) }) < 5.0)
    }
  }

  expect dark.all(it => (it.x - 450.0).abs() > 40.0 and (it.y - 330.0).abs() < 55.0)
}

test "a braid of nine that crosses itself has a dark shadow along both edges of the part on top" {
  set_time_limit(120s)
  dark = shaded(bent_trunk(9, [(700, 330), (700, 100), (450, 100), (450, 750)]), 0.5)
  for y in 300..=360 by 5 {
    for x in [410.0, 490.0] {
      expect dark.any(it => it.distance_to(Point { x, y: F64(y) }) < 5.0)
    }
  }
}

test "a branch that crosses the trunk shades the trunk" {
  dark = shaded(stroke(the_line(), [(300, 330), (400, 540), (600, 540), (600, 60)]).doodle, 0.5)
  expect dark.any(it => it.x < 598.0) and dark.any(it => it.x > 602.0)
  expect dark.all(it => it.distance_to(Point { x: 600.0, y: 330.0 }) < 26.0)
}

test "the arms of a junction don't shade each other, and nor does a tight turn shade itself" {
  set_time_limit(120s)
  looped = stroke(the_line(), [(300, 330), (380, 150), (520, 150), (600, 330)]).doodle
  expect shaded(each(looped, bent_trunk(12, [(600, 330), (600, 750)])), 0.0) == []
}

test "a shadow falls on a braid, and not on the lawn" (seed: u32) {
  set_time_limit(120s)
  var rng = random.new(seed)
  doodle = tangle(rng.below(12), edit rng)
  layout = Layout.of(doodle)
  for point in shaded(doodle, 0.0) {
    expect any span, spine in layout.spines {
      spine.passes_within(layout.half_width(span) + 10.0, point)
    }
  }
}

test "wide braids that cross at a slant are shaded all along the edge" {
  set_time_limit(120s)

  // The part on top comes back down over y = 330 at about 24 degrees. Near x = 530, one of its
  // edges leaves the braid beneath as the other comes onto it.
  dark = shaded(bent_trunk(9, [(900, 330), (900, 100), (750, 230), (300, 430), (300, 750)]), 0.5)
  for along in 0..=160 by 5 {
    for x in [360 + along, 540 + along] { expect dark.any(it => (it.x - F64(x)).abs() < 4.0) }
  }
}

test "a leash that crosses a braid shades it on both sides, even at a junction" {
  x = each(List<Int>.filled_by(20, it => 600 + 8 * it))
  forked = stroke(the_line(), [(700, 330), (900, 130)]).doodle
  dark = shaded(stroke(forked, [(300, 330), (400, 540), (x, 540), (x, 60)]).doodle, 0.5)
  near = dark.filter(it => it.distance_to(Point { x: F64(x), y: 330.0 }) < 20.0)
  expect near.any(it => it.x < F64(x) - 4.0) and near.any(it => it.x > F64(x) + 4.0)
}

test "a leash that comes in beside the red one leaves it red" {
  branched = stroke(the_line(), [(700, 330), (760, 600)]).doodle
  doodle = stroke(branched, [(330, 330), (410, 510), (580, 510), (660, 330)]).doodle

  // Red lies along y = 330, and blue along 339. Green comes out from under blue on the far side.
  expect shaded(doodle, 0.0).all(it => it.y > 339.0)
}

fn straddles(one: Bit, other: Bit) -> Bool {
  chord = Pose { at: other.start, angle: (other.end - other.start).angle() }
  (chord.sideways_to(one.start) < 0.0) != (chord.sideways_to(one.end) < 0.0)
}

// The shaded points that are far from anywhere that one braid's strand crosses another's. This goes
// by the strands as they're painted, and not by the spines.
fn smears(doodle: Doodle) -> List<Point> {
  strips = painted_patches(surface_of(doodle)).flat_map(patch => patch.shadow)
  if strips.is_empty() { return [] }

  painting = painting_of(doodle)
  var crossings = List<Bit>()
  for index, bit in painting.bits {
    others = painting.overlapping(index)
      .map(it => painting.bits[it])
      .filter(it => it.span != bit.span or (it.row - bit.row).abs() > 3)
    if others.any(it => straddles(it, bit) and straddles(bit, it)) { crossings.push(bit) }
  }

  strips.flat_map(strip => {
    // The paler a strip is, the further it is from the edge, and at a slant from the crossing.
    reach = 35.0 + 10.0 * F64(darknesses.count(it => it > strip.darkness))
    points_in(strip.path).filter(point => crossings.all(it => it.middle.distance_to(point) > reach))
  })
}

test "leashes that run side by side out of their forks keep their colors" {
  set_time_limit(120s)
  var rng = random.new(each(1003, 1007, 1076, 1078))
  expect smears(surprise(:wide, edit rng)) == []
}

test "a surprise is only shaded near where its strands cross" (seed: u32, sheet: Sheet) {
  set_time_limit(120s)
  var rng = random.new(seed)
  expect smears(surprise(sheet, edit rng)) == []
}
