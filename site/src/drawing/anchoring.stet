// Where a stroke's junctions go. A branch peels off like a railway siding, so its fork has to be a
// little before the place where the stroke leaves the braid, and its join a little after.
import ../doodle/doodle { Refusal }
import ../doodle/draft { Spot }
import ../doodle/handles { handles_of }
import ../doodle/layout { Layout }
import ../doodle/room { first_place, last_place }
import ../geometry/line { step }
import ../geometry/point { Point, Pose }
import ../geometry/steering { turn_radius }
import ../picture/picking { nearest_spot }
import ../rules/network { Side }

// A stroke that's shorter than this isn't meant as a line.
pub const shortest_stroke = 56.0

// A stroke that starts or ends within this many steps of a junction is at it.
const junction_reach = 6

// Where one end of a stroke meets a braid. The stroke's first few points from that end are too
// close to the braid to steer by, and are skipped.
pub data StrokeEnd { spot: Spot, skipped: Int }

// Moves the place where a stroke leaves its braid back to where its fork is wanted.
pub fn fork_for(layout: Layout, exit: StrokeEnd, points: [Point]) -> StrokeEnd {
  pose = layout.spines[exit.spot.span].poses[exit.spot.index]
  turn = pose.bearing_of(points[exit.skipped]).abs()

  // A branch that doubles back swings wide, and would snake if it hurried to get onto the stroke.
  swing = turn_radius * (1.0 + 2.5 * max(turn - 1.2, 0.0))
  past_swing = first_beyond(points, exit.skipped, pose.at, swing)
  StrokeEnd {
    spot: with_room(layout, exit.spot, -steps_to_turn(turn)),
    skipped: exit.skipped + straight_run(points[exit.skipped..past_swing + 1]),
  }
}

// How many steps a stroke takes before it bends. A bend that was skipped would be lost.
fn straight_run(points: [Point]) -> Int {
  start = points[0]
  for last in 2..points.size {
    chord = Pose { at: start, angle: (points[last] - start).angle() }
    is_turning_back = start.distance_to(points[last]) < start.distance_to(points[last - 1])
    is_bent = points[..last].any(point => chord.sideways_to(point).abs() > step)
    if is_turning_back or is_bent { return last - 1 }
  }

  points.size - 1
}

// Moves the place where a stroke comes onto a braid on to where its join is wanted. Here the points
// are listed from that end.
pub fn join_for(layout: Layout, entry: StrokeEnd, points: [Point]) -> StrokeEnd {
  pose = layout.spines[entry.spot.span].poses[entry.spot.index]
  turn = Pose { at: points[entry.skipped], angle: pose.angle }.bearing_of(pose.at).abs()
  StrokeEnd { spot: with_room(layout, entry.spot, steps_to_turn(turn) + 2), skipped: entry.skipped }
}

// The side of its braid that a stroke comes in from. The points are listed from that end.
pub fn side_of_entry(layout: Layout, entry: StrokeEnd, points: [Point]) -> Side {
  pose = layout.spines[entry.spot.span].poses[entry.spot.index]
  if pose.sideways_to(points[entry.skipped]) < 0.0 { :left } else { :right }
}

// Whether a stroke comes back to the braids nearer the hand than it left them.
pub fn goes_backward(layout: Layout, exit: StrokeEnd, entry: StrokeEnd) -> Bool {
  layout.doodle.is_before(with_room(layout, entry.spot, 0), with_room(layout, exit.spot, 0))
}

// A stroke may run along its braid for a while, and this finds where it leaves. On the way, that
// braid may pass under another, so it's followed by what's nearest and not by what's on top.
pub fn departure(layout: Layout, start: Spot, points: [Point]) -> StrokeEnd {
  var exit = start, along = 0
  while along < points.size and nearest_spot(layout, points[along]) is some(spot) {
    if not layout.doodle.are_close_along(exit, spot) { break }
    (exit, along) = (spot, along + 1)
  }

  if along == points.size { fail Refusal.too_short }
  at = layout.point_at(exit)
  StrokeEnd { spot: exit, skipped: first_beyond(points, along, at, turn_radius) }
}

// Each place that one end of a loop could mean, best first. It's where the stroke leaves the
// braids, or else where it's seen to start, or else any braid of a junction that it starts at.
pub fn departures(layout: Layout, start: Spot, points: [Point]) -> List<StrokeEnd> {
  var found: List<StrokeEnd> = [departure(layout, start, points)]
  for spot in [start].list() + braids_met(layout, start, junction_reach) {
    if found.any(it => it.spot.span == spot.span) { continue }
    at = layout.point_at(spot)
    found.push(StrokeEnd { spot, skipped: first_beyond(points, 0, at, turn_radius) })
  }

  found
}

// The first point after `from` that's outside a circle, or else the last.
fn first_beyond(points: [Point], from: Int, center: Point, radius: F64) -> Int {
  found = points[from..].find_where(point => point.distance_to(center) > radius)
  found.map(it => from + it) else points.size - 1
}

fn steps_to_turn(angle: F64) -> Int {
  (turn_radius / step * (min(angle, 1.7) / 2.0).tan()).round().to_int_clamped()
}

// Moves a spot along its span, and keeps it clear of the span's ends. If the span is too short for
// that, the nearest one that it meets takes its place.
fn with_room(layout: Layout, spot: Spot, steps: Int) -> Spot {
  Spot { span, index } = if is_roomy(layout, spot.span) {
    spot
  } else {
    braids_met(layout, spot, layout.spines[spot.span].steps()).first() else fail Refusal.no_room
  }

  Spot { span, index: (index + steps).clamp(first_place(span), last_place(layout, span)) }
}

fn is_roomy(layout: Layout, span: Int) -> Bool { first_place(span) <= last_place(layout, span) }

// A place on each roomy span that meets a spot's own within some steps of it, nearest first.
// Junctions that share a handle count as one.
fn braids_met(layout: Layout, spot: Spot, steps: Int) -> List<Spot> {
  (doodle, own) = (layout.doodle, layout.spines[spot.span])
  point = own.poses[spot.index].at
  var found = List<Spot>()
  for handle in handles_of(doodle) {
    is_near = (spot.index <= steps and handle.has_start_of(doodle, spot.span))
      or (own.steps() - spot.index <= steps and handle.has_end_of(doodle, spot.span))
    if not is_near { continue }
    for span, spine in layout.spines {
      if not is_roomy(layout, span) { continue }
      if handle.has_start_of(doodle, span) {
        found.push(Spot { span, index: spine.nearest_from(0, point) })
      }

      if handle.has_end_of(doodle, span) {
        found.push(Spot { span, index: spine.nearest_from(spine.steps(), point) })
      }
    }
  }

  found.sorted_by(it => layout.point_at(it).distance_to(point))
}

// The side of a stem that a branch first strays to. Both lists start at the junction.
pub fn side_of(stem: [Pose], branch: [Pose]) -> Side {
  var sideways = 0.0
  for index, pose in branch {
    sideways = stem[min(index, stem.size - 1)].sideways_to(pose.at)
    if sideways.abs() > 12.0 { break }
  }

  if sideways < 0.0 { :left } else { :right }
}
