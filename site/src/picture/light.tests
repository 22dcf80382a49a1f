// The path that the light takes, compared with what's painted.
import random

import ../doodle/layout { Layout }
import ../testing/doodles { collar_of }
import ../testing/paths { runs_along, segments_of }
import ../testing/tangles { tangle }
import ./cord { whole_leash }
import ./paint { painted_patches }
import ./surface { Surface }

test "the light follows all that's painted in a leash's color, and nothing else" (seed: u32) {
  set_time_limit(120s)
  var rng = random.new(seed)
  layout = Layout.of(tangle(rng.below(25), edit rng))
  lower = painted_patches(Surface.of(layout)).flat_map(patch => patch.lower)
  for leash in layout.doodle.dogs() {
    painted = lower.filter(it => it.leash == leash).flat_map(it => segments_of(it.outline))
    dog = collar_of(layout, leash)
    expect runs_along(whole_leash(layout, leash), painted, layout.doodle.sheet.hand, dog)
  }
}
