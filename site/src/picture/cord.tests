import random

import ../testing/crossings { crossings }
import ../testing/doodles { collar_of }
import ../testing/drags { reshaped }
import ../testing/tangles { Scribble, scribbled, tangle }

fn is_raised(cord: Cord, place: F64) -> Bool { cord.raised().any(it => it.from <= place <= it.to) }

test "where two strands of a braid cross on the page, just one of them is drawn on top" (
  scribbles: [Scribble; 12],
) {
  set_time_limit(120s)
  layout = Layout.of(scribbled(scribbles))
  for span in 0..layout.spines.size {
    cords = cords_of(layout, span)
    for index, one in cords {
      for other in cords[..index] {
        for (here, there) in crossings(one, other) {
          expect is_raised(one, here) != is_raised(other, there)
        }
      }
    }
  }
}

test "each leash is drawn without a gap, from the hand to its dog" (scribbles: [Scribble; 12]) {
  set_time_limit(120s)
  expect_no_gap(Layout.of(scribbled(scribbles)))
}

test "each leash is still drawn without a gap after any drags and cuts" (seed: u32) {
  set_time_limit(120s)
  var rng = random.new(seed)
  expect_no_gap(Layout.of(reshaped(tangle(rng.below(25), edit rng), 6, edit rng)))
}

fn expect_no_gap(layout: Layout) {
  for leash in layout.doodle.dogs() {
    var at = layout.doodle.sheet.hand
    for span in layout.weave.route_of(leash) {
      curve = cord_of(layout, span, leash).curve
      expect curve.point_at(0.0).distance_to(at) < if span == 0 { 8.0 } else { 0.001 }
      at = curve.point_at(curve.end_place())
    }

    expect at.distance_to(collar_of(layout, leash)) < 0.001
  }
}
