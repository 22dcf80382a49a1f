// Branches that rejoin braid together before they part. These tests look for crossings in the
// curves that are drawn.
import random

import ../doodle/doodle { Doodle, Refusal }
import ../doodle/draft { Anchor, Spot }
import ../doodle/layout { Layout }
import ../doodle/pruning { without }
import ../doodle/sheet { Sheet }
import ../drawing/improvising { dog_added, surprise }
import ../drawing/sample { sample }
import ../geometry/point { Point }
import ../geometry/steering { walk, walk_to }
import ../testing/crossings { crossings }
import ../testing/doodles { bent_trunk, collar_of, span_to, stroke, the_line, with_the_loop }
import ../testing/drags { dragged, reshaped }
import ../testing/saving { saved_long_ago }
import ../testing/tangles { rejoined_at_a_corner, tangle }
import ./cord { cords_of }

// The counts of a join's two sides, and how often their strands cross before the next junction.
data Join { span: Int, left: Int, right: Int, crossings: Int }

fn joins_of(doodle: Doodle) -> List<Join> {
  layout = Layout.of(doodle)
  var joins = List<Join>()
  for side, ending in doodle.endings() {
    :join(span, :left) = ending else continue
    from_left = layout.weave.braids[side].last()
    cords = cords_of(layout, span)
    (left, right) =
      (cords.filter(it => from_left.has(it.leash)), cords.filter(it => not from_left.has(it.leash)))
    joins.push(Join {
      span,
      left: left.size,
      right: right.size,
      crossings: left.sum(one => right.sum(other => crossings(one, other).size)),
    })
  }

  joins
}

test "a loop that rejoins just before a fork braids before it gets there" {
  doodle = stroke(the_line(), [(400, 330), (480, 150), (760, 150), (860, 330)]).doodle
  [join] = joins_of(doodle) else panic("there isn't just one join")
  expect [join.left, join.right].sorted() == [1, 2] and join.crossings >= 1
}

test "a branch that leaves just after a join lets its sides cross first" {
  looped = stroke(the_line(), [(300, 330), (380, 150), (520, 150), (600, 330)]).doodle
  doodle = stroke(looped, [(700, 330), (760, 600)]).doodle
  mochi = collar_of(Layout.of(doodle), :green)
  expect mochi.distance_to(Point { x: 760.0, y: 600.0 }) < 16.0
  [join] = joins_of(doodle) else panic("there isn't just one join")
  expect join.left == 2 and join.right == 2 and join.crossings >= 1
}

test "a loop that moves its join to come in from its own side still braids" {
  branched = stroke(the_line(), [(700, 330), (760, 600)]).doodle
  doodle = stroke(branched, [(330, 330), (410, 510), (580, 510), (660, 330)]).doodle
  expect doodle.join_count() == 1 and flat_joins(doodle) == []
}

test "a branch from a stretch that a join needs all of leaves from just beside it" {
  looped = stroke(the_line(), [(400, 330), (480, 150), (760, 150), (860, 330)]).doodle
  doodle = stroke(looped, [(each(890, 920), 330), (880, 600)]).doodle
  span = span_to(doodle, :green)
  expect doodle.lines[span].start().at.distance_to(Point { x: 900.0, y: 330.0 }) < 50.0
  expect flat_joins(doodle) == []
}

test "a join moves out of a run of close forks, and is only refused if that's too far" {
  var comb = the_line()
  for index in reverse 50..95 by 5 {
    start = comb.lines[0].poses[index]
    from = Anchor { spot: Spot { span: 0, index }, side: :right }
    comb = comb.with_branch(from, walk(start, [start.at + Point { x: 60.0, y: 300.0 }]))
  }

  // The forks are 40 apart, from 570 on.
  linked = stroke(comb, [(260, 330), (320, 120), (500, 120), (580, 330)]).doodle
  expect linked.join_count() == 1 and flat_joins(linked) == []
  expect stroke(comb, [(260, 330), (320, 120), (700, 120), (760, 330)]) fails Refusal.no_room
}

test "each strand of the sample crosses at least twice between its join and the next fork" {
  doodle = sample(each(Sheet.wide, Sheet.tall))
  [join] = joins_of(doodle) else panic("there isn't just one join")
  cords = cords_of(Layout.of(doodle), join.span)
  expect join.crossings >= 2
  for cord in cords {
    expect cords.filter(it => it.leash != cord.leash).sum(it => crossings(cord, it).size) >= 2
  }
}

fn flat_joins(doodle: Doodle) -> List<Join> { joins_of(doodle).filter(it => it.crossings == 0) }

test "every join braids, whatever is drawn and whichever dogs come and go" (seed: u32) {
  set_time_limit(120s)
  var rng = random.new(seed)
  var doodle = tangle(rng.below(25), edit rng)
  for _ in 0..6 {
    expect flat_joins(doodle) == []
    dogs = doodle.dogs()
    if dogs.size == 12 or (dogs.size > 1 and rng.chance(0.6)) {
      doodle = without(doodle, dogs[rng.below(dogs.size)])
    } else {
      doodle = dog_added(doodle, edit rng).doodle
    }
  }
}

test "every join still braids after any drags and cuts" (seed: u32) {
  set_time_limit(120s)
  var rng = random.new(seed)
  var doodle = tangle(rng.below(25), edit rng)
  for _ in 0..6 {
    doodle = reshaped(doodle, 1, edit rng)
    expect flat_joins(doodle) == []
  }
}

test "a join that's dragged as far as it goes toward a fork still braids" {
  doodle = dragged(with_the_loop(), [(642, 330), (1000, 330)]).shape.doodle
  [join] = joins_of(doodle) else panic("there isn't just one join")
  expect [join.left, join.right].sorted() == [1, 2] and join.crossings >= 1
}

test "the sides of a wide braid cross where it rejoins in a tight turn" (seed: u32) {
  set_time_limit(120s)
  var rng = random.new(seed)
  doodle = rejoined_at_a_corner(edit rng)
  expect doodle.join_count() >= 1 and flat_joins(doodle) == []
}

test "the join of any surprise braids" (seed: u32, sheet: Sheet) {
  set_time_limit(120s)
  var rng = random.new(seed)
  expect flat_joins(surprise(sheet, edit rng)) == []
}

fn on_trunk(index: Int) -> Anchor { Anchor { spot: Spot { span: 0, index }, side: :left } }

// The line, with a loop that rejoins at any place. The trunk forks at 95.
fn looped_to(index: Int) -> Doodle {
  trunk = the_line().lines[0].poses
  line = walk_to(trunk[30], [Point { x: 650.0, y: 150.0 }], trunk[index])
  the_line().with_link(on_trunk(30), line, on_trunk(index))
}

test "a flat join that was saved opens as it is, and its doodle can still be drawn on" {
  flat = looped_to(93)
  opened = saved_long_ago(flat)
  expect opened.lines == flat.lines and flat_joins(opened).size == 1
  expect Layout.of(opened).knots == Layout.of(flat).knots
  expect stroke(opened, [(300, 330), (340, 600)]).change == :branched(:green)
}

test "a saved join that's flat in a tight turn stays so until its doodle's junctions change" {
  bent = bent_trunk(11, [(600, 330), (300, 750)])
  trunk = bent.lines[0]
  corner = trunk.nearest(Point { x: 600.0, y: 330.0 })
  (start, end) = (trunk.poses[corner + 3], trunk.poses[corner - 3])
  doodle = bent.with_branch(on_trunk(corner + 3), walk(start, [start.beside(-200.0)])).with_link(
    on_trunk(12),
    walk_to(trunk.poses[12], [Point { x: 400.0, y: 150.0 }], end),
    on_trunk(corner - 3),
  )

  opened = saved_long_ago(doodle)
  expect flat_joins(doodle) == [] and flat_joins(opened).size == 1
  expect flat_joins(without(opened, :red)) == []
}

test "a saved join that has only just room to braid isn't flattened as dogs are added" {
  var doodle = saved_long_ago(looped_to(90))
  for x in [500, 600, 700] {
    doodle = stroke(doodle, [(x, 330), (x + 40, 600)]).doodle
    expect flat_joins(doodle) == []
  }
}

test "a flat join that was saved blocks no drag, even of its own handle" {
  way = each([(300, 330), (300, 370)], [(650, 330), (650, 450)], [(930, 330), (850, 400)])
  drag = dragged(saved_long_ago(looped_to(93)), way)
  expect drag.snag is none and drag.shape.doodle.lines != drag.before.doodle.lines
}

test "a saved join that braids isn't flattened by any drag or cut" (seed: u32) {
  set_time_limit(120s)
  var rng = random.new(seed)
  doodle = saved_long_ago(tangle(rng.below(25), edit rng))
  if flat_joins(doodle) == [] { expect flat_joins(reshaped(doodle, 4, edit rng)) == [] }
}
