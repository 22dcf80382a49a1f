// A picture in which a dog has been changed, compared with the one before.
import random

import ../doodle/doodle { Doodle }
import ../doodle/draft { Draft }
import ../doodle/layout { Layout }
import ../drawing/sample { sample }
import ../geometry/point { Point }
import ../rules/leash { Leash }
import ../testing/doodles { collar_of, the_line, with_mochi }
import ../testing/drags { reshaped }
import ../testing/saving { reopened }
import ../testing/tangles { tangle }
import ./cord { whole_leash }
import ./paint { PaintedPatch, painted_patches }
import ./picking { dog_at }
import ./surface { Surface }

// The patches, with each of two colors painted in place of the other.
fn repainted(patches: [PaintedPatch], one: Leash, other: Leash) -> List<PaintedPatch> {
  var changed = patches.list()
  colors = Map.of([(one, other), (other, one)], it => it)
  for edit patch in changed {
    for edit paths in patch.lower { paths.leash = colors.get(paths.leash) else paths.leash }
    for edit paths in patch.upper { paths.leash = colors.get(paths.leash) else paths.leash }
  }

  changed
}

test "changing a dog changes two colors, and nothing else that's painted" (
  seed: u32,
  chosen: Leash,
) {
  set_time_limit(120s)
  var rng = random.new(seed)
  drawn = tangle(rng.below(25), edit rng)
  doodle = reshaped(drawn, rng.below(2), edit rng)
  lit = doodle.dogs()[rng.below(doodle.dogs().size)]
  (before, after) = (Layout.of(doodle), Layout.of(doodle.with_dog_changed(lit, chosen)))
  expect painted_patches(Surface.of(after))
    == repainted(painted_patches(Surface.of(before)), lit, chosen)
  expect after.place_of(chosen) == before.place_of(lit)
  expect after.place_of(lit) == before.place_of(chosen)
  expect whole_leash(after, chosen) == whole_leash(before, lit)
  expect reopened(after.doodle) == after.doodle
}

test "any dog can be touched in any other's place, however large its neighbors" (seed: u32) {
  set_time_limit(120s)
  var rng = random.new(seed)
  doodle = tangle(rng.below(40), edit rng)
  lit = doodle.dogs()[rng.below(doodle.dogs().size)]
  for chosen in Leash.all {
    layout = Layout.of(doodle.with_dog_changed(lit, chosen))
    collar = collar_of(layout, chosen)
    expect dog_at(layout, collar - Point { y: 25.0 }) == chosen
  }
}

test "a dog that's replaced leaves a spare leash, and one that's already out swaps places" {
  expect with_mochi().with_dog_changed(:green, :sky).dogs() == [:red, :blue, :yellow, :sky]
  expect with_mochi().with_dog_changed(:green, :sky).spare_leash() == :green
  swapped = the_line().with_dog_changed(:red, :blue)
  expect swapped.end_of(:blue) == the_line().end_of(:red)
  expect swapped.end_of(:red) == the_line().end_of(:blue)
}

test "changing a dog makes the sample my own, and keeps an old doodle's look" {
  expect sample(:wide).with_dog_changed(:white, :lime).is_own()
  old_doodle = Doodle.of(Draft { ..the_line().draft(), braids_tight_joins: false })
  expect old_doodle.with_dog_changed(:red, :sky).plaiting == :original
}
