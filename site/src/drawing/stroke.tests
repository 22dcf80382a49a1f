import random { Rng }

import ../geometry/point { turn_between }
import ../picture/picking { nearest_spot }
import ../testing/doodles {
  collar_of, points_of, stroke, the_line, three_dogs, with_a_hidden_leash,
}
import ../testing/tangles { Scribble, jab, scribbled, tangle }

fn is_near(doodle: Doodle, leash: Leash, x: Int, y: Int) -> Bool {
  collar_of(Layout.of(doodle), leash).distance_to(Point { x: F64(x), y: F64(y) }) < 16.0
}

test "the first line is a plait of three, which frays to three dogs" {
  doodle = three_dogs()
  expect doodle.shares.counts[0] == 3 and doodle.dogs() == [:red, :blue, :yellow]
  expect is_near(doodle, :red, 1002, 330)
  expect is_near(doodle, :blue, 978, 234) and is_near(doodle, :yellow, 978, 426)
}

test "a first line that's too short to fray has one dog" {
  expect stroke(Doodle.blank(:wide), [(170, 330), (300, 330)]).doodle.dogs() == [:red]
}

test "a branch leaves on the side that it's drawn to, and its dog is where it ends" {
  up = stroke(three_dogs(), [(500, 330), (520, 80)])
  expect up.change == :branched(:green) and is_near(up.doodle, :green, 520, 80)
  expect up.doodle.endings()[0] == :fork(1, 2) and up.doodle.span_of(:green) == 1

  down = stroke(three_dogs(), [(500, 330), (520, 600)]).doodle
  :fork(_, right) = down.endings()[0] else panic("the trunk forks")
  expect down.span_of(:green) == right and down.shares.counts[..2] == [4, 3]
}

test "a stroke that runs along a braid forks where it leaves" {
  doodle = stroke(three_dogs(), [(250, 330), (650, 330), (700, 100)]).doodle
  expect 580.0 < doodle.lines[0].end().at.x < 660.0
}

test "a branch can be drawn from its loose end inward" {
  expect is_near(stroke(three_dogs(), [(520, 80), (500, 330)]).doodle, :green, 520, 80)
}

test "a second stroke from the walker forks at the hand" {
  doodle = stroke(three_dogs(), [(120, 330), (150, 560), (400, 600)]).doodle
  expect doodle.lines[0].steps() == 9 and is_near(doodle, :green, 400, 600)
}

test "a stroke from a braid back to it makes a loop, whichever way it's drawn" {
  arch = [(300, 330), (380, 180), (620, 180), (700, 330)]
  drawn = stroke(three_dogs(), each(arch.list(), arch.reversed()))
  expect drawn.change == :linked and drawn.doodle.dogs().size == 3
  expect drawn.doodle.endings()[..3] == [:fork(1, 2), :join(3, :left), :join(3, :right)]
  expect drawn.doodle.lines[1].poses.any(pose => pose.at.y < 200.0)
}

test "a loop is made even if it comes back to the braid no further on than it left" {
  forked = stroke(three_dogs(), [(560, 330), (600, 620)]).doodle
  corners: List<(Int, Int)> = match each(0..3) {
    0 => [(300, 330), (700, 330), (700, 120), (400, 120), (400, 330)]
    1 => [(400, 330), (650, 200), (400, 80), (150, 200), (400, 330)]
    else => [(220, 330), (220, 600), (400, 600), (240, 330)]
  }

  expect stroke(each(three_dogs(), forked), corners).change == :linked
}

test "a short link straight across to another braid doesn't curl" {
  beside = stroke(three_dogs(), [(260, 330), (330, 240), (900, 235), (900, 100)]).doodle
  linked = stroke(beside, [(550, 237), (550, 330)]).doodle
  expect linked.join_count() == 1
  expect linked.lines.sum(line => line.steps()) - beside.lines.sum(line => line.steps()) < 30
}

test "a stroke from a dog leads it on" {
  drawn = stroke(three_dogs(), [(1002, 330), (1200, 400)])
  expect drawn.change == :led(:red) and is_near(drawn.doodle, :red, 1200, 400)
  expect drawn.doodle.dogs().size == 3
}

test "strokes that mean nothing are refused" {
  expect stroke(three_dogs(), [(400, 100), (700, 100)]) fails Refusal.starts_nowhere
  expect stroke(three_dogs(), [(400, 330), (400, 300)]) fails Refusal.too_short
  expect stroke(three_dogs(), [(300, 330), (700, 330)]) fails Refusal.too_short
  expect stroke(three_dogs(), [(500, 330), (515, 290), (530, 330)]) fails Refusal.too_short
  expect stroke(three_dogs(), []) fails Refusal.too_short
}

test "whatever is scribbled, every span starts just where the one before it ends" (
  scribbles: List<Scribble>,
) {
  doodle = scribbled(scribbles[..min(scribbles.size, 14)])
  for span, ending in doodle.endings() {
    for next, line in doodle.lines {
      if ending.leads_to(next) { expect line.start() == doodle.lines[span].end() }
    }
  }
}

// A wide braid can't reach into a hairpin, so this much of a stroke's tip may be rounded off.
const most_rounded_off = 80.0

// A branch that doubles back has to make a U-turn first, and that alone is 104 wide.
const widest_swing = 125.0

fn places_of(doodle: Doodle) -> List<Point> {
  doodle.lines.flat_map(line => line.poses.map(pose => pose.at))
}

fn gap(point: Point, places: [Point]) -> F64 {
  places.map(place => place.distance_to(point)).min() else F64.infinity()
}

// The places that a change has added.
fn added(before: Doodle, after: Doodle) -> List<Point> {
  old_places = places_of(before)
  places_of(after).filter(place => not old_places.has(place))
}

// How far the new line is from the corner that it misses most, and from the point that it misses
// most. The stroke's ends are left out while they're beside a braid, since branches peel off
// slowly.
fn worst_misses(before: Doodle, after: Doodle, corners: [Point]) -> (F64, F64) {
  (points, old_places, line) = (trail.evened(corners), places_of(before), added(before, after))
  first = points.find_where(it => gap(it, old_places) > most_rounded_off) else return (0.0, 0.0)
  last = points.find_last_where(it => gap(it, old_places) > most_rounded_off) else first
  clear = points[first..last + 1]
  braids = Layout.of(before).spines
  tips = corners.filter(corner => braids.all(it => it.distance_to(corner) > most_rounded_off))
  (tips.map(it => gap(it, line)).max() else 0.0, clear.map(it => gap(it, line)).max() else 0.0)
}

fn net_turn(line: Line) -> F64 {
  var total = 0.0
  for at in 0..line.steps() {
    total += turn_between(line.poses[at].angle, line.poses[at + 1].angle)
  }

  total
}

test "a narrow loop reaches its tip, and doesn't curl to get there" {
  corners = each([(400, 330), (470, 480), (540, 330)], [(400, 330), (490, 480), (580, 330)])
  drawn = stroke(three_dogs(), corners)
  expect drawn.change == :linked
  expect gap(points_of(corners)[1], added(three_dogs(), drawn.doodle)) < 35.0
  expect drawn.doodle.lines.all(line => net_turn(line).abs() < 2.0)
}

test "a branch that doubles back still reaches its first bend" {
  corners = each([(608, 330), (535, 456), (698, 330)], [(543, 330), (491, 460), (651, 427)])
  tip = points_of(corners)[1]
  expect gap(tip, added(three_dogs(), stroke(three_dogs(), corners).doodle)) < 50.0
}

test "a branch that doubles back turns tightly, and doesn't bulge away from its stroke" {
  corners = [(870, 330), (720, 150)]
  after = stroke(three_dogs(), corners).doodle
  expect worst_misses(three_dogs(), after, points_of(corners)).1 < 75.0
}

test "any stroke is followed, whether it ends at a dog or rejoins" (seed: u32) {
  var rng = random.new(seed)
  before = tangle(rng.below(8), edit rng)
  layout = Layout.of(before)
  corners = jab(layout, edit rng)
  drawn = draw(Surface.of(layout), corners) catch _ { return }
  (at_a_corner, anywhere) = worst_misses(before, drawn.doodle, corners)
  expect at_a_corner < most_rounded_off

  // No fork is within 72 of the hand, so a line that's drawn back through the walker swings wider.
  is_through_walker = trail.evened(corners).any(point => before.sheet.is_at_hand(point))
  expect anywhere < widest_swing + if is_through_walker { 72.0 } else { 0.0 }
}

// A stretch of braid that's this long has room for a fork and a join, even between the hand and a
// dog.
const roomy_length = 144.0

// Whether a reason for refusing a stroke that gets well clear of the braids is a true one.
fn is_true_of(refusal: Refusal, layout: Layout, points: [Point]) -> Bool {
  rejoins = nearest_spot(layout, points[points.size - 1]) is not none
  match refusal {
    :no_leash_left => not rejoins and layout.doodle.dogs().size == 12
    :none_to_spare => rejoins
    :no_room => layout.spines.any(
      spine => spine.length() < roomy_length and points.any(it => spine.passes_within(70.0, it))
    )
    :starts_nowhere | :too_short | :goes_in_a_circle => false
  }
}

test "a stroke that gets well clear of the braids is only refused for a true reason" (seed: u32) {
  set_time_limit(120s)
  var rng = random.new(seed)
  stub = stroke(Doodle.blank(:wide), [(170, 330), (rng.between(230, 400), 330)]).doodle
  for layout in [Layout.of(tangle(rng.below(12), edit rng)), Layout.of(stub)] {
    for _ in 0..10 {
      points = trail.evened(jab(layout, edit rng))
      if points.all(point => layout.spines.any(it => it.passes_within(120.0, point))) { continue }
      _ = draw(Surface.of(layout), points) catch refusal {
        expect is_true_of(refusal, layout, points)
      }
    }
  }
}

test "a stroke never loses, moves or recolors a dog, except one that it leads" (seed: u32) {
  set_time_limit(120s)
  var rng = random.new(seed)
  before = tangle(rng.below(25), edit rng)
  layout = Layout.of(before)
  Drawn { doodle, change } = draw(Surface.of(layout), jab(layout, edit rng)) catch _ { return }
  for leash in Leash.all {
    if change == :branched(leash) {
      expect before.end_of(leash) is none and doodle.end_of(leash) is not none
    } else if change != :led(leash) {
      expect doodle.end_of(leash) == before.end_of(leash)
    }
  }
}

test "a loop that's drawn from below joins from below, though a fork is in its way" {
  before = stroke(the_line(), [(700, 330), (760, 600)]).doodle
  after = stroke(before, [(330, 330), (410, 510), (580, 510), (660, 330)]).doodle
  expect after.join_count() == 1 and added(before, after).all(place => place.y >= 310.0)
}

test "a loop that comes in steeply just before the last forks swings back on its own side" {
  after = stroke(the_line(), [(330, 330), (410, 510), (900, 510), (each(860, 900), 330)]).doodle
  expect after.join_count() == 1 and added(the_line(), after).all(place => place.y >= 310.0)
}

// How far a loop on one side of the line strays to the other. There may be branches near its end.
fn overshoot(edit rng: Rng) -> F64? {
  (from, width, way) = (rng.between(260, 420), rng.between(220, 500), 2 * rng.below(2) - 1)
  var before = the_line()
  for tip in [60, 600] {
    x = min(from + width + rng.between(-80, 120), 880)
    if rng.chance(0.6) { before = stroke(before, [(x, 330), (x + 60, tip)]).doodle }
  }

  (y, slant) = (330 + way * rng.between(120, 240), rng.between(-30, 100))

  // No join fits beyond 882, and a low loop that turns beyond that can't get back without a curl.
  corners = [(from, 330), (from + 80, y), (min(from + width - slant, 882), y), (from + width, 330)]
  drawn = stroke(before, corners) catch _ { return none }
  added(before, drawn.doodle).map(place => F64(way) * (330.0 - place.y)).max()
}

test "a plain loop stays on the side where it was drawn" (seed: u32) {
  var rng = random.new(seed)
  if overshoot(edit rng) is some(distance) { expect distance <= 20.0 }
}

// The count of each stretch that's drawn through a point, from the hand outward.
fn counts_at(doodle: Doodle, x: F64, y: F64) -> List<Int> {
  List<Int>
    .filled_by(doodle.lines.size, span => span)
    .filter(span => doodle.lines[span].passes_within(12.0, Point { x, y }))
    .map(span => doodle.shares.counts[span])
}

test "a branch forks from the weave that's seen, and not from a leash that's hidden under it" {
  from_weave = stroke(with_a_hidden_leash(), [(600, 315), (730, 170)])
  expect from_weave.change == :branched(:teal)
  expect counts_at(from_weave.doodle, 500.0, 120.0) == [1]
  expect counts_at(from_weave.doodle, 450.0, 330.0) == [7]

  from_mochi = stroke(with_a_hidden_leash(), [(600, 470), (450, 600)]).doodle
  expect counts_at(from_mochi, 500.0, 120.0) == [2] and counts_at(from_mochi, 450.0, 330.0) == [6]
}

test "a loop joins the weave that's seen, and not a leash that's hidden under it" {
  corners = [(350, 330), (400, 520), (500, 500), (each(590, 600), 345)]
  looped = stroke(with_a_hidden_leash(), corners).doodle
  expect looped.join_count() == 1 and counts_at(looped, 500.0, 120.0) == [1]
  expect counts_at(looped, 450.0, 330.0) == [3] and counts_at(looped, 450.0, 510.0) == [3]
}

test "a loop that ends at a fork is made, though one of the fork's braids has no leash to spare" {
  before = stroke(the_line(), [(700, 330), (760, 600)]).doodle
  (turn, end) = each((720, 650), (720, 655), (720, 660), (720, 665), (720, 670), (660, 665))
  corners = [(260, 330), (300, 510), (turn, 510), (end, 330)]
  drawn = stroke(before, each(corners.list(), corners.reversed()))
  expect drawn.change == :linked and drawn.doodle.shares.counts[0] == 4
}

test "a loop that ends on a single leash, well clear of its fork, is refused" {
  before = stroke(the_line(), [(700, 330), (760, 600)]).doodle
  end = each((745, 510), (722, 400))
  expect stroke(before, [(260, 330), (300, 510), end]) fails Refusal.none_to_spare
}
