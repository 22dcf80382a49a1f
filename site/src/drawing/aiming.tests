// A stroke means the braid that's seen where it starts or ends. What's seen is found by the model
// of painting, and not by the page's own code.
import random { Rng }

import ../doodle/doodle { Doodle, Refusal }
import ../doodle/draft { Anchor, Spot }
import ../doodle/layout { Layout }
import ../geometry/point { Point }
import ../picture/picking { dog_at, spot_at }
import ../picture/surface { Surface }
import ../testing/painter { Bit, are_one_plait, painting_of }
import ../testing/tangles { near, tangle }
import ./stroke { draw }

// Some bits of strands that lie over another braid, or over their own, and have nothing over them.
fn bits_on_top(layout: Layout, tries: Int, edit rng: Rng) -> List<Bit> {
  painting = painting_of(layout.doodle)
  var overlapping = List<Int>.filled_by(painting.bits.size, it => it).filter(index => {
    painting.overlapping(index)
      .any(it => not are_one_plait(painting.bits[index], painting.bits[it]))
  })

  rng.shuffle(edit overlapping)
  overlapping.truncate(tries)
  overlapping.map(index => painting.bits[index]).filter(bit => {
    dog_at(layout, bit.middle) is none
      and painting.bits.all(
        it => it.middle.distance_to(bit.middle) > 9.0
          or are_one_plait(it, bit)
          or (it.height else 0) < (bit.height else 0)
      )
  })
}

fn spot_of(layout: Layout, bit: Bit) -> Spot {
  steps = layout.spines[bit.span].steps()
  index = (layout.knots[bit.span][bit.row] * F64(steps)).to_int_clamped(1, steps - 1)
  Spot { span: bit.span, index }
}

// The places that can be walked to along the braids, either way, in some steps from a spot.
fn places_along(doodle: Doodle, from: Spot, steps: Int) -> List<Point> {
  line = doodle.lines[from.span]
  var places = line.poses[
    max(from.index - steps, 0)..min(from.index + steps, line.steps()) + 1
  ].map(pose => pose.at)
  for end in [0, line.steps()] {
    walked = (end - from.index).abs()
    if not (0 < walked <= steps) { continue }
    for span, other in doodle.lines {
      for index in [0, other.steps()] {
        if span != from.span and other.poses[index] == line.poses[end] {
          places.append(places_along(doodle, Spot { span, index }, steps - walked))
        }
      }
    }
  }

  places
}

// Two arms may run together for a few steps, so a new junction can be just where an old one is.
fn starts_at(doodle: Doodle, place: Point) -> Int {
  doodle.lines.count(line => line.start().at == place)
}

// A junction is set back to turn in, and may then move to find room and to ease a loop's bend.
const most_steps_moved = 50

test "where braids overlap, a stroke meets the one that's on top" (seed: u32) {
  set_time_limit(120s)
  var rng = random.new(seed)
  layout = Layout.of(tangle(4 + rng.below(12), edit rng))
  surface = Surface.of(layout)
  for bit in bits_on_top(layout, 16, edit rng) {
    seen = spot_of(layout, bit)
    aside = layout.spines[seen.span].poses[seen.index].beside(
      if rng.chance(0.5) { 200.0 } else { -200.0 }
    )
    along = places_along(layout.doodle, seen, most_steps_moved)
    for points in [
      [bit.middle, aside].list(),
      [layout.spines[0].pose_at(0.5).at, aside, bit.middle].list(),
    ] {
      drawn = draw(surface, points) catch _ { continue }
      if drawn.change is :led(_) { continue }
      expect along.any(it => starts_at(drawn.doodle, it) > starts_at(layout.doodle, it))
    }
  }
}

// The slow way to learn why no link could go from one span to another, which is to make one. Both
// have to be at least three steps long.
fn bar_to_link(doodle: Doodle, from: Int, to: Int) -> Refusal? {
  fork = Anchor { spot: Spot { span: from, index: 1 }, side: :left }
  join = Anchor { spot: Spot { span: to, index: 2 }, side: :left }
  _ = doodle.with_link(fork, doodle.lines[from], join) catch refusal { return refusal }
  none
}

test "a link is thought possible between two stretches just when one can be made" (seed: u32) {
  set_time_limit(120s)
  var rng = random.new(seed)
  doodle = tangle(rng.below(16), edit rng)
  spans =
    List<Int>.filled_by(doodle.lines.size, it => it).filter(it => doodle.lines[it].steps() >= 3)
  for from in spans {
    for to in spans {
      expect doodle.can_link(from, to) == (bar_to_link(doodle, from, to) is none)
    }
  }
}

// The stretch that a touch at a point would select, and those that meet it within 40 of there. One
// that's too short for a junction is left out.
fn braids_meant(surface: Surface, point: Point) -> List<Int> {
  seen = spot_at(surface, point) else panic("the point is on a braid")
  lines = surface.layout.doodle.lines
  near_ends = [0, lines[seen.span].steps()]
    .filter(end => (end - seen.index).abs() <= 5)
    .map(end => lines[seen.span].poses[end])
  List<Int>.filled_by(lines.size, span => span).filter(span => {
    lines[span].steps() > 10
      and (span == seen.span
        or near_ends.has(lines[span].start())
        or near_ends.has(lines[span].end()))
  })
}

// Half of these are at a junction, or at the hand or a dog.
fn on_a_braid(layout: Layout, edit rng: Rng) -> Point {
  spine = layout.spines[rng.below(layout.spines.size)]
  share = if rng.chance(0.5) { F64(rng.below(2)) } else { rng.float() }
  near(spine.pose_at(share).at, 12.0, edit rng)
}

test "a loop is only refused for want of a leash if no braid that it could mean has one" (
  seed: u32,
) {
  set_time_limit(120s)
  var rng = random.new(seed)
  layout = Layout.of(tangle(rng.below(12), edit rng))
  surface = Surface.of(layout)
  for _ in 0..20 {
    (start, end) = (on_a_braid(layout, edit rng), on_a_braid(layout, edit rng))
    points = [start, near(start, 250.0, edit rng), near(end, 250.0, edit rng), end]
    _ = draw(surface, points) catch refusal {
      if refusal != :none_to_spare { continue }
      for from in braids_meant(surface, start) {
        for to in braids_meant(surface, end) {
          // A loop that's drawn against the leashes is turned round.
          bar = bar_to_link(layout.doodle, from, to)
          expect :none_to_spare
            == if bar == :goes_in_a_circle { bar_to_link(layout.doodle, to, from) } else { bar }
        }
      }
    }
  }
}
