// A line has a curl where it comes round and crosses itself, or all but does.
import math { pi }

import ./line { Line, step }
import ./point { Pose, turn_between }

// No line can turn tightly enough to cross itself in fewer steps than this.
const shortest_curl = 16

// A line that turns through more than this is curling.
const widest_sweep = 1.5 * pi

pub fn adds_a_curl(before: Line, after: Line) -> Bool {
  (loops, sweep) = (loops_in(before), sweep_of(before))
  if loops == 0 and sweep <= widest_sweep {
    return loops_in(after) > 0 or sweep_of(after) > widest_sweep
  }

  // A curl that's there already may open or close, and be turned some way.
  loops_in(after) > max(loops, 1) or sweep_of(after) > sweep + pi
}

// Counting starts afresh after each, so that no part of the line is in two of them.
pub fn loops_in(line: Line) -> Int {
  var loops = 0, first = 0
  for last in 0..line.steps() {
    if crosses_any(
      line.poses[first..max(last - shortest_curl, first)],
      line.poses[last..last + 2],
    ) {
      (loops, first) = (loops + 1, last)
    }
  }

  loops
}

// Whether one step crosses any of the steps between some poses.
fn crosses_any(poses: [Pose], one: [Pose]) -> Bool {
  var index = 0
  while index + 1 < poses.size {
    other = poses[index..index + 2]
    excess = other[0].at.distance_to(one[0].at) - 2.4 * step
    if excess <= 0.0 and straddles(one, other) and straddles(other, one) { return true }
    index += (excess / (1.2 * step)).to_int_clamped(1, poses.size)
  }

  false
}

fn straddles(one: [Pose], other: [Pose]) -> Bool {
  chord = Pose { at: other[0].at, angle: (other[1].at - other[0].at).angle() }
  (chord.sideways_to(one[0].at) < 0.0) != (chord.sideways_to(one[1].at) < 0.0)
}

// The angle between the furthest that the line turns to the left and the furthest to the right.
fn sweep_of(line: Line) -> F64 {
  var angle = 0.0, least = 0.0, most = 0.0
  for index in 0..line.steps() {
    angle += turn_between(line.poses[index].angle, line.poses[index + 1].angle)
    (least, most) = (min(least, angle), max(most, angle))
  }

  most - least
}
