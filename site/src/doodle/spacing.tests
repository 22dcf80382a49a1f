// No dog hides another. Distances are between the collars as they're seen.
import random { Rng }

import ../drawing/improvising { dog_added }
import ../drawing/stroke { Drawn, draw }
import ../geometry/point { Point }
import ../geometry/steering { walk }
import ../picture/surface { Surface }
import ../testing/doodles { collar_of, points_of, span_to, surface_of }
import ../testing/tangles { jab, near, tangle }
import ./layout { Layout }

fn room_round(doodle: Doodle, leash: Leash) -> F64 {
  layout = Layout.of(doodle)
  others = doodle.dogs().filter(other => other != leash).map(other => collar_of(layout, other))
  others.map(other => other.distance_to(collar_of(layout, leash))).min() else F64.infinity()
}

// A stroke from a braid or a dog, which ends on a dog or close to one.
fn at_a_dog(layout: Layout, edit rng: Rng) -> List<Point> {
  dogs = layout.doodle.dogs()
  jab(layout, edit rng)[..2].list()
    + [near(collar_of(layout, dogs[rng.below(dogs.size)]), 60.0, edit rng)]
}

test "wherever a dog is drawn or dragged to, it sits clear of the others" (seed: u32) {
  set_time_limit(120s)
  var rng = random.new(seed)
  layout = Layout.of(tangle(rng.below(12), edit rng))
  for _ in 0..5 {
    Drawn { doodle, change } = draw(Surface.of(layout), at_a_dog(layout, edit rng)) catch _ {
      continue
    }

    if change is :branched(leash) | :led(leash) { expect room_round(doodle, leash) >= 60.0 }
  }
}

test "however the first line curls, its dogs sit clear of each other" (seed: u32) {
  var rng = random.new(seed)
  bends = List.filled_by(1 + rng.below(4), _ => (rng.between(500, 700), rng.between(230, 430)))
  corners = points_of([(170, 330), (600, 330)].list() + bends)
  doodle = draw(surface_of(Doodle.blank(:wide)), corners).doodle
  expect doodle.dogs().all(leash => room_round(doodle, leash) >= 60.0)
}

test "a dog that's added sits clear of the others" (seed: u32) {
  set_time_limit(120s)
  var rng = random.new(seed)
  before = tangle(rng.below(12), edit rng)
  leash = before.spare_leash() else return
  expect room_round(dog_added(before, edit rng).doodle, leash) >= 60.0
}

test "a dog walks no further than it has to, and the others' leashes stay as they were" (
  seed: u32,
) {
  set_time_limit(120s)
  var rng = random.new(seed)
  before = tangle(rng.below(12), edit rng)
  dogs = before.dogs()
  (leash, host) = (dogs[rng.below(dogs.size)], dogs[rng.below(dogs.size)])
  span = span_to(before, leash)
  goal = near(collar_of(Layout.of(before), host), 80.0, edit rng)
  landed = before.with_lead(span, walk(before.lines[span].end(), [goal]))
  walked = walked_clear(landed, [leash])
  for other, line in landed.lines {
    if other != span { expect walked.lines[other] == line }
  }

  (way, first) = (walked.lines[span], landed.lines[span].steps())
  expect way.part(0, first) == landed.lines[span] and room_round(walked, leash) >= 60.0
  for last in first..way.steps() {
    sooner = if last == first { copy landed } else { landed.with_lead(span, way.part(first, last)) }
    expect room_round(sooner, leash) < 60.0
  }
}

test "the frayed dogs of a first line that ends in a hook sit clear of each other" {
  corners = points_of([(170, 330), (600, 330), (652, 286), (674, 385)])
  doodle = draw(surface_of(Doodle.blank(:wide)), corners).doodle
  expect doodle.dogs().size == 3 and doodle.dogs().all(leash => room_round(doodle, leash) >= 60.0)
}
