// Turns a trail into a line that a braid can follow. A wide braid would fold over itself at a sharp
// corner, so the line is walked by someone who follows the trail but can only turn so fast.
import math { pi }

import ../rules/network { Side }
import ./line { Line, step }
import ./point { Point, Pose }
import ./trail

// The radius of the tightest turn. The middles of the widest braid's strands all lie within it.
pub const turn_radius = 52.0

// The walker heads for a point this far along. If that were less than the radius, they could circle
// it forever.
const lookahead = 56.0

// How many steps from the end a line may leave its trail, to line itself up for a join.
const approach_steps = 40

// A line that passes this near to a point hasn't missed it. Rounding a sharp corner takes as much.
const leeway = 40.0

pub fn walk(start: Pose, points: [Point]) -> Line {
  goals = trail.softened(trail.evened(points), 12)
  var poses: List<Pose> = [start, start.advanced(step, 0.0)], goal = 0
  while goal < goals.size {
    pose = poses[poses.size - 1]
    distance = pose.at.distance_to(goals[goal])
    bearing = pose.bearing_of(goals[goal])
    is_passed = distance < step / 2.0 or bearing.abs() > pi / 2.0
    if distance < lookahead and (goal < goals.size - 1 or is_passed) {
      goal += 1
    } else {
      poses.push(pose.advanced(step, step * curvature(bearing, distance)))
    }
  }

  Line { poses }
}

// The curvature of the arc that goes through the goal, or else of the tightest turn toward it. An
// arc to a goal that's well off to one side would bulge far from the trail.
fn curvature(bearing: F64, distance: F64) -> F64 {
  if bearing.abs() > pi / 4.0 { return bearing.sign() / turn_radius }
  (2.0 * bearing.sin() / distance).clamp(-1.0 / turn_radius, 1.0 / turn_radius)
}

// Follows the trail for as long as it can while still arriving exactly at `end`. It can be asked
// to come in from one side.
pub fn walk_to(start: Pose, points: [Point], end: Pose, side: Side? = none) -> Line {
  walked = walk(start, points)
  earliest = max(0, walked.poses.size - approach_steps)
  var exits = List<(Int, Approach)>()
  for index in earliest..walked.poses.size {
    for approach in approaches(walked.poses[index], end) {
      exits.push((index, approach.with_room_for_steps()))
    }
  }

  if side is some(wanted) and exits.any(exit => exit.1.comes_from(wanted)) {
    exits.retain(exit => exit.1.comes_from(wanted))
  }

  // The shortest approach may be one that leaves early, and cuts off the last bend of the trail.
  even = trail.evened(points)
  recent = even[max(0, even.size - 2 * approach_steps)..]
  last_bend = recent.filter(point => walked.nearest(point) >= earliest)
  var best: List<Pose>? = none, least_cost = F64.infinity()
  for (index, approach) in exits.sorted_by(exit => exit.1.length()) {
    if approach.length() >= least_cost { break }
    ending = Line { poses: walked.poses[earliest..index + 1].list() + approach.poses_to(end) }
    cost = approach.length() + neglect(ending, last_bend)
    if cost < least_cost { (best, least_cost) = (ending.poses, cost) }
  }

  ending = best else panic("two turns to the same side always give an approach")
  Line { poses: walked.poses[..earliest].list() + ending }
}

// How badly a line misses the points of an even trail, as the length of a detour that would be
// worth making to reach them all.
pub fn neglect(line: Line, points: [Point]) -> F64 {
  var total = 0.0
  for point in points {
    if not line.passes_within(leeway, point) { total += line.distance_to(point) - leeway }
  }

  total * 3.0
}

// A way from one pose to another: a tightest turn, a straight run, and a tightest turn again. It's
// known as a Dubins path.
data Approach { start: Pose, first_turn: F64, straight: F64, last_turn: F64 }

fn Approach.length(self) -> F64 {
  (@first_turn.abs() + @last_turn.abs()) * turn_radius + @straight
}

// Whether it turns in from that side, with no curl on the way.
fn Approach.comes_from(self, side: Side) -> Bool {
  turns_in = if side == :left { @last_turn <= 0.0 } else { @last_turn >= 0.0 }
  turns_in and (@first_turn + @last_turn).abs() < 1.5 * pi
}

// A very short approach can't be cut into even steps, so it goes once round first. That's only
// chosen if there's no earlier place to leave the trail from.
fn Approach.with_room_for_steps(self) -> Approach {
  if @length() >= 4.0 * step { return self }
  Approach { ..self, first_turn: @first_turn + (2.0 * pi).copysign(@first_turn) }
}

// The poses after its start, at even steps.
fn Approach.poses_to(self, end: Pose) -> List<Pose> {
  steps = (@length() / step).round().to_int_clamped()
  List<Pose>.filled_by(steps - 1, done => @pose_after(@length() * F64(done + 1) / F64(steps)))
    + [end]
}

fn Approach.pose_after(self, distance: F64) -> Pose {
  first = min(distance, @first_turn.abs() * turn_radius)
  straight = min(distance - first, @straight)
  last = distance - first - straight
  @start
    .advanced(first, @first_turn.sign() * first / turn_radius)
    .advanced(straight, 0.0)
    .advanced(last, @last_turn.sign() * last / turn_radius)
}

// Each of the two turns can be to the left, which is -1, or to the right.
fn approaches(start: Pose, end: Pose) -> List<Approach> {
  [(-1.0, -1.0), (-1.0, 1.0), (1.0, -1.0), (1.0, 1.0)].filter_map(((first, last)) => {
    between_centers = end.beside(last * turn_radius) - start.beside(first * turn_radius)
    across = (last - first) * turn_radius
    if between_centers.length() < across.abs() { return none }
    straight = (between_centers.length().powi(2) - across * across).sqrt()
    angle = between_centers.angle() - across.atan2(straight)
    some(Approach {
      start,
      first_turn: first * (first * (angle - start.angle)).floor_mod(2.0 * pi),
      straight,
      last_turn: last * (last * (end.angle - angle)).floor_mod(2.0 * pi),
    })
  })
}
