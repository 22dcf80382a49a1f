// Where a stroke's junctions go. A branch peels off like a railway siding, so its fork has to be a
// little before the place where the stroke leaves the braid, and its join a little after.
import ../geometry/line { Line, step }
import ../geometry/point { Point, Pose }
import ../geometry/steering { turn_radius }
import ../rules/network { Side }
import ./doodle { Refusal }
import ./draft { Spot }
import ./layout { Layout }
import ./touch { braid_at }

// The fewest steps between two junctions.
const clearance = 2

// A fork or a join keeps this many steps from a dog, who would otherwise be sitting on it.
const dog_clearance = 7

// The strands need this many steps to fan out of the hand.
const hand_clearance = 9

// Returns the fork for a stroke that starts at a spot, and the part of the stroke that's left.
pub fn fork_for(layout: Layout, start: Spot, points: [Point]) -> (Spot, List<Point>) {
  (exit, rest) = departure(layout, start, points)
  pose = layout.spines[exit.span].poses[exit.index]
  turn = pose.bearing_of(rest[0]).abs()

  // A branch that doubles back swings wide, and would snake if it hurried to get onto the stroke.
  swing = turn_radius * (1.0 + 2.5 * max(turn - 1.2, 0.0))
  (with_room(layout, exit, -steps_to_turn(turn)), beyond(rest, pose.at, swing))
}

// The same for the join of a stroke that ends at a spot.
pub fn join_for(layout: Layout, end: Spot, points: [Point]) -> (Spot, List<Point>) {
  (entry, rest) = departure(layout, end, points.reversed())
  pose = layout.spines[entry.span].poses[entry.index]
  turn = Pose { at: rest[0], angle: pose.angle }.bearing_of(pose.at)
  (with_room(layout, entry, steps_to_turn(turn.abs()) + 2), rest.reversed())
}

// A stroke may run along its braid for a while. This finds where it leaves, and drops the points
// that are too close to there to steer by.
fn departure(layout: Layout, start: Spot, points: [Point]) -> (Spot, List<Point>) {
  var exit = start, along = 0
  while along < points.size and braid_at(layout, points[along]) is some(spot) {
    if not is_next_to(layout, exit, spot) { break }
    (exit, along) = (spot, along + 1)
  }

  if along == points.size { fail Refusal.too_short }
  (exit, beyond(points[along..], layout.spines[exit.span].poses[exit.index].at, turn_radius))
}

// Drops the points until one is outside a circle, but always keeps the last.
fn beyond(points: [Point], center: Point, radius: F64) -> List<Point> {
  first = points.find_where(point => point.distance_to(center) > radius) else points.size - 1
  points[first..].list()
}

fn is_next_to(layout: Layout, one: Spot, other: Spot) -> Bool {
  endings = layout.doodle.endings()
  one.span == other.span
    or endings[one.span].leads_to(other.span)
    or endings[other.span].leads_to(one.span)
}

fn steps_to_turn(angle: F64) -> Int {
  (turn_radius / step * (min(angle, 1.7) / 2.0).tan()).round().to_int_clamped()
}

// Moves a spot along its span, and keeps it clear of the span's ends. If the span is too short for
// that, the nearest one that's long enough takes its place.
fn with_room(layout: Layout, spot: Spot, steps: Int) -> Spot {
  point = layout.spines[spot.span].poses[spot.index].at
  roomy = List<Int>
    .filled_by(layout.spines.size, span => span)
    .filter(span => { first_place(span) <= last_place(layout, span) })

  span = if roomy.has(spot.span) {
    spot.span
  } else {
    roomy.min_by(other => layout.spines[other].distance_to(point)) else fail Refusal.too_short
  }

  index = if span == spot.span { spot.index } else { layout.spines[span].nearest(point) }
  Spot { span, index: (index + steps).clamp(first_place(span), last_place(layout, span)) }
}

fn first_place(span: Int) -> Int {
  if span == 0 { hand_clearance } else { clearance }
}

fn last_place(layout: Layout, span: Int) -> Int {
  is_dogs = layout.doodle.endings()[span] is :dog(_)
  layout.spines[span].steps() - if is_dogs { dog_clearance } else { clearance }
}

// The side of a stem that a branch first strays to. Both lists start at the junction.
pub fn side_of(stem: [Pose], branch: [Pose]) -> Side {
  var sideways = 0.0
  for index, pose in branch {
    sideways = stem[min(index, stem.size - 1)].sideways_to(pose.at)
    if sideways.abs() > 12.0 { break }
  }

  if sideways < 0.0 { :left } else { :right }
}
