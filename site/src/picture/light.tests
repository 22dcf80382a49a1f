// The path that the light takes, compared with what's painted.
import random

import ../doodle/layout { Layout }
import ../doodle/strokes { tangle }
import ../geometry/point { Point }
import ./cord { whole_leash }
import ./patch { patches_of }
import ./paths { Segment, segments_of }

// Whether a path is one line from the hand to a dog, and is made of just the painted segments.
pub fn runs_along(light: Str, painted: [Segment], hand: Point, dog: Point) -> Bool {
  segments = segments_of(light)
  (first, last) = (segments[0], segments[segments.size - 1])

  // Twelve strands are 15 wide where they come out of the hand.
  first.from.distance_to(hand) < 8.0
    and last.to.distance_to(dog) < 0.1
    and light.bytes.count(it => it == 'M') == 1
    and segments.size == painted.size
    and painted.all(segment => segments.has(segment))
}

test "the light follows all that's painted in a leash's color, and nothing else" (seed: u32) {
  set_time_limit(120s)
  var rng = random.new(seed)
  layout = Layout.of(tangle(rng.below(25), edit rng))
  lower = patches_of(layout).flat_map(patch => patch.lower)
  for leash in layout.doodle.dogs() {
    painted = lower.filter(it => it.leash == leash).flat_map(it => segments_of(it.outline))
    dog = layout.place_of(leash) else panic("the dog is out")
    expect runs_along(whole_leash(layout, leash), painted, layout.doodle.sheet.hand, dog)
  }
}
