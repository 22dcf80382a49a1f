// A turn that a drag has made stays, however many leashes go round it later.
import random { Rng }

import ../doodle/doodle { Doodle }
import ../doodle/draft { Anchor, Spot }
import ../doodle/pruning { severed, without }
import ../drawing/improvising { surprise }
import ../geometry/point { Point }
import ../geometry/steering { walk }
import ../geometry/wire { Give }
import ../rules/leash { Leash }
import ../testing/doodles { span_to, stroke, surface_of, the_line }
import ../testing/drags { dragged, reshaped }
import ../testing/painter { Bit, are_one_plait, painting_of }
import ../testing/saving { reopened }
import ../testing/tangles { tangle }
import ./picking { spot_at }

// Six dogs are on the line, and Angus has a long leash above it.
fn with_angus() -> Doodle {
  var doodle = the_line()
  for (from, to) in [(800, 860), (700, 720), (600, 580)] {
    doodle = stroke(doodle, [(from, 330), (to, 600)]).doodle
  }

  stroke(doodle, [(280, 330), (340, 200), (1220, 130)]).doodle
}

// The other dogs are cut off or sent home, and eleven new ones fork from Angus's leash.
fn expect_room_for_twelve(bent: Doodle) {
  var doodle = copy bent
  if each(true, false) {
    spot = spot_at(surface_of(doodle), Point { x: 520.0, y: 330.0 }) else panic("it's not there")
    doodle = severed(doodle, spot.span)
  } else {
    for leash in bent.dogs().filter(it => it != :orange) {
      doodle = without(doodle, leash)
      expect painting_of(doodle).piercings().size == 0
    }

    doodle = reopened(doodle)
  }

  for index in 0..=10 {
    tip = (1220 - 40 * index, if index % 2 == 0 { 400 } else { 20 })
    doodle = stroke(doodle, [(1120 - 30 * index, 150), tip]).doodle
    expect doodle.shares.counts[0] == index + 2 and painting_of(doodle).piercings().size == 0
  }
}

test "no strand passes through another where a single leash was bent, and then grows to twelve" {
  set_time_limit(120s)
  drag = dragged(with_angus(), [(450, 195), (250, 560)])
  expect drag.shape.doodle != with_angus()
  expect_room_for_twelve(drag.shape.doodle)
}

test "a leash that was saved with a tighter turn than a drag can make still has room for twelve" {
  set_time_limit(120s)
  span = span_to(with_angus(), :orange)
  line = with_angus().lines[span]
  held = line.nearest(Point { x: 450.0, y: 195.0 })
  tight = wire.bent(line, held, Point { x: -200.0, y: 365.0 }, Give { radius: 36.0 })
  saved = with_angus().with_line(span, tight else panic("it didn't bend"))
  expect reopened(saved) == saved
  expect_room_for_twelve(reopened(saved))
}

// The other dogs are sent home or cut off, in any order. A cut may take one side of a loop.
fn left_alone(doodle: Doodle, leash: Leash, edit rng: Rng) -> Doodle {
  var rest = copy doodle
  while rest.lines.size > 1 {
    span = rng.below(rest.lines.size)
    next = if rest.endings()[span] is :dog(other) {
      without(rest, other)
    } else {
      severed(rest, span)
    }

    if next.span_of(leash) is not none { rest = next }
  }

  rest
}

// A dog is led straight on, and every spare leash forks from its own, from some steps along that.
fn grown(doodle: Doodle, leash: Leash, steps: Int) -> Doodle {
  end = doodle.lines[0].end()
  var wide = doodle.with_lead(0, walk(end, [end.ahead(1400.0)]))
  for number in 0..11 {
    span = span_to(wide, leash)
    spot = Spot { span, index: if span == 0 { doodle.lines[0].steps() + steps } else { 10 } }
    (start, is_left) = (wide.lines[span].poses[spot.index], number % 2 == 1)
    line = walk(start, [start.advanced(100.0, 0.0).beside(if is_left { -200.0 } else { 200.0 })])
    wide = wide.with_branch(Anchor { spot, side: if is_left { :left } else { :right } }, line)
  }

  wide
}

// Where a braid of twelve folds over itself, after it was dragged about as part of another doodle.
fn folds(seed: u32, steps_to_fork: Int) -> List<(Bit, Bit)> {
  var rng = random.new(seed)
  drawn = if rng.chance(0.5) { surprise(:wide, edit rng) } else { tangle(rng.below(9), edit rng) }
  doodle = reshaped(drawn, 8, edit rng)
  leash = doodle.dogs()[rng.below(doodle.dogs().size)]
  wide = grown(reopened(left_alone(doodle, leash, edit rng)), leash, steps_to_fork)
  painting_of(wide).piercings().filter(((one, other)) => are_one_plait(one, other))
}

test "after any drags, the way to any dog can take all twelve leashes" (seed: u32) {
  set_time_limit(120s)
  expect folds(seed, 40).size == 0
}

test "the way to a dog can take all twelve leashes where its first fork is just after a tight turn" {
  expect folds(each(92, 437), 0).size == 0
}
