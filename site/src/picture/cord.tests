import random

import ../doodle/drags { reshaped }
import ../doodle/strokes { Scribble, scribbled, tangle, three_dogs }
import ../doodle/touch { braid_at }

// Where two straight segments cross, as a share of the way along each.
fn meeting(a: Point, b: Point, c: Point, d: Point) -> (F64, F64)? {
  (one, other, gap) = (b - a, d - c, c - a)
  area = one.x * other.y - one.y * other.x
  if area == 0.0 { return none }
  shares = ((gap.x * other.y - gap.y * other.x) / area, (gap.x * one.y - gap.y * one.x) / area)
  if 0.0 <= shares.0 < 1.0 and 0.0 <= shares.1 < 1.0 { shares } else { none }
}

// The places where two cords cross on the page, within a row of each other. Further apart than
// that, the whole braid is passing over itself.
pub fn crossings(one: Cord, other: Cord) -> List<(F64, F64)> {
  count = one.levels.size * 3
  (first, second) = (sampled(one, count), sampled(other, count))
  var found = List<(F64, F64)>()
  for i in 0..count {
    for j in max(i - 3, 0)..min(i + 4, count) {
      (a, b) = meeting(first[i], first[i + 1], second[j], second[j + 1]) else continue
      found.push(((F64(i) + a) / 3.0, (F64(j) + b) / 3.0))
    }
  }

  found
}

fn sampled(cord: Cord, count: Int) -> List<Point> {
  List.filled_by(count + 1, index => cord.curve.point_at(F64(index) / 3.0))
}

fn is_raised(cord: Cord, place: F64) -> Bool { cord.raised().any(it => it.from <= place <= it.to) }

test "where two strands of a braid cross on the page, just one of them is drawn on top" (
  scribbles: [Scribble; 12],
) {
  set_time_limit(120s)
  layout = Layout.of(scribbled(scribbles))
  for span in 0..layout.spines.size {
    cords = cords_of(layout, span)
    for index, one in cords {
      for other in cords[..index] {
        for (here, there) in crossings(one, other) {
          expect is_raised(one, here) != is_raised(other, there)
        }
      }
    }
  }
}

test "each leash is drawn without a gap, from the hand to its dog" (scribbles: [Scribble; 12]) {
  set_time_limit(120s)
  expect_no_gap(Layout.of(scribbled(scribbles)))
}

test "and so it is after any drags and cuts" (seed: u32) {
  set_time_limit(120s)
  var rng = random.new(seed)
  expect_no_gap(Layout.of(reshaped(tangle(rng.below(25), edit rng), 6, edit rng)))
}

fn expect_no_gap(layout: Layout) {
  for leash in layout.doodle.dogs() {
    var at = layout.doodle.sheet.hand
    for span in layout.weave.route_of(leash) {
      curve = cord_of(layout, span, leash).curve
      expect curve.point_at(0.0).distance_to(at) < if span == 0 { 8.0 } else { 0.001 }
      at = curve.point_at(curve.end_place())
    }

    expect at.distance_to(layout.place_of(leash) else Point {}) < 0.001
  }
}

test "a touch on a crossing finds the leash that's on top" {
  layout = Layout.of(three_dogs())
  for cord in cords_of(layout, 0) {
    for row, here in cord.levels {
      if here != :over { continue }
      point = cord.curve.point_at(F64(row) + 0.5)
      spot = braid_at(layout, point) else panic("the point is on the trunk")
      expect leash_at(layout, spot, point) == cord.leash
    }
  }
}
