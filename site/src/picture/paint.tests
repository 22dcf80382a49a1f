import random

import ../doodle/doodle { Doodle }
import ../drawing/stroke { draw }
import ../testing/doodles { points_of, surface_of, three_dogs }
import ../testing/tangles { Scribble, scribbled }
import ./cord { cords_of }

test "every crossing is painted with its over strand in the upper layer, and its under one left out" (
  scribbles: [Scribble; 3],
) {
  set_time_limit(120s)
  layout = Layout.of(scribbled(scribbles))
  patches = painted_patches(Surface.of(layout))
  (lowers, uppers) = (patches.flat_map(it => it.lower), patches.flat_map(it => it.upper))
  for cord in List
      .filled_by(layout.spines.size, span => cords_of(layout, span))
      .flat_map(it => it) {
    (lower, upper) = (painted(lowers, cord.leash), painted(uppers, cord.leash))
    for row, level in cord.levels {
      segment = segment_of(cord, row)
      expect lower.contains(segment) and upper.contains(segment) == (level == :over)
    }
  }
}

fn painted(layer: [Paths], leash: Leash) -> Text {
  layer.filter(paths => paths.leash == leash).map(paths => paths.outline).join("")
}

// The command that draws one row of a cord, without the move to its start.
fn segment_of(cord: Cord, row: Int) -> Text {
  (_, rest) = cord.curve.path(F64(row), F64(row + 1)).cut('C')
  Text(rest else panic("a row is a curve"))
}

test "a span starts as far from the hand as the longest way to it" {
  looped = doodles.stroke(three_dogs(), [(300, 330), (380, 180), (620, 180), (700, 330)]).doodle
  (trunk, arch) = (looped.lines[0].length(), looped.lines[1].length())
  expect distances_from_hand(Layout.of(looped))[..4] == [0.0, trunk, trunk, trunk + arch]
}

// These have no time limit of their own, so that they fail at the usual limit on a test's steps.
test "a long scribble to and fro is painted without a long wait" {
  sweeps = List.filled_by(500, it => (if it % 2 == 0 { 1000 } else { 400 }, 200 + it * 37 % 250))
  scribble = doodles.stroke(Doodle.blank(:wide), [(170, 330)].list() + sweeps).doodle
  expect painted_patches(surface_of(scribble)).size > 3000
}

test "long scribbles that lie over each other's forks and joins are painted without a long wait" {
  var rng = random.new(each(0..2)), doodle = three_dogs()
  for branch in 0..6 {
    layout = Layout.of(doodle)
    start = layout.spines[rng.below(layout.spines.size)].pose_at(0.5).at
    sweeps = List.filled_by(200, _ => (rng.between(300, 1000), rng.between(150, 550)))
    doodle =
      draw(Surface.of(layout), [start].list() + points_of(sweeps + [(1270, 120 * branch)])).doodle
  }

  expect painted_patches(surface_of(doodle)).size > 2000
}
