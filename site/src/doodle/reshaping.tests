// What holds after any drag, on doodles that may have been reshaped already.
import random { Rng }

import ../drawing/improvising { surprise }
import ../geometry/line { Line }
import ../geometry/point { Point, turn_between }
import ../testing/doodles { collar_of, span_to }
import ../testing/drags { any_grip, reshaped, tug }
import ../testing/tangles { tangle }
import ./draft { Spot }
import ./dragging { Drag, Grip }
import ./handles { handles_of }
import ./layout { Layout }
import ./restoring { restore }

data Trial { grip: Grip, drag: Drag, offset: Point }

fn trial_for(seed: u32) -> Trial {
  var rng = random.new(seed)
  drawn = if rng.chance(0.3) { surprise(:wide, edit rng) } else { tangle(rng.below(25), edit rng) }
  doodle = reshaped(drawn, rng.below(3), edit rng)
  grip = any_grip(doodle, edit rng)
  (drag, offset) = tug(doodle, grip, edit rng)
  Trial { grip, drag, offset }
}

// Where the dog or the junction at a span's end is seen.
fn end_of(layout: Layout, span: Int) -> Point { layout.spines[span].end().at }

test "a drag changes only shapes, and what it leaves can be saved and opened" (seed: u32) {
  set_time_limit(120s)
  drag = trial_for(seed).drag
  opened = restore(drag.shape.doodle.to_save()) else panic("it didn't open")
  expect opened == drag.shape.doodle and opened.shares == drag.before.doodle.shares
}

test "what's held follows the pointer, unless the drag says why not" (seed: u32) {
  set_time_limit(120s)
  Trial { grip, drag, offset } = trial_for(seed)
  if drag.snag is not none { return }
  (before, after) = (drag.before, drag.shape)
  match grip {
    :stretch(spot) => {
      held = before.spines[spot.span].poses[spot.index].at
      expect after.spines[spot.span].distance_to(held + offset) < 15.0
    }
    :handle(handle) => expect handle.place(after).distance_to(handle.place(before) + offset) < 15.0
    :dog(leash, _) => {
      (wanted, landed) = (collar_of(before, leash) + offset, collar_of(after, leash))
      others = after.doodle.dogs().filter(it => it != leash).filter_map(it => after.place_of(it))
      expect others.all(it => it.distance_to(landed) >= 60.0)
      expect others.any(it => it.distance_to(wanted) < 70.0) or landed.distance_to(wanted) < 10.0
    }
  }
}

test "no dog or junction moves but the one that's held" (seed: u32) {
  set_time_limit(120s)
  Trial { grip, drag, .. } = trial_for(seed)
  doodle = drag.before.doodle
  for span in 0..doodle.lines.size {
    is_held = match grip {
      :stretch(_) => false
      :dog(_, kept) => kept.span == span
      :handle(handle) => handle.has_end_of(doodle, span)
    }

    expect is_held or end_of(drag.shape, span).distance_to(end_of(drag.before, span)) < 5.0
  }
}

test "a drag brings no junctions within 40 of each other" (seed: u32) {
  set_time_limit(120s)
  drag = trial_for(seed).drag
  for span, line in drag.shape.doodle.lines {
    expect line.length() >= 40.0 or drag.before.doodle.lines[span].length() == line.length()
  }

  expect handles_of(drag.shape.doodle).size >= handles_of(drag.before.doodle).size
}

fn tightest_radius(line: Line) -> F64 {
  var radius = F64.infinity()
  for at in 0..line.steps() {
    (from, to) = (line.poses[at], line.poses[at + 1])
    radius = min(radius, from.at.distance_to(to.at) / turn_between(from.angle, to.angle).abs())
  }

  radius
}

// The outermost of twelve strands is 48 from the middle of its braid, where they lie loose.
test "no drag leaves any line with a turn that twelve strands couldn't go round" (seed: u32) {
  set_time_limit(120s)
  expect trial_for(seed).drag.shape.doodle.lines.all(line => tightest_radius(line) > 50.0)
}

fn is_left_of(from: Point, to: Point, point: Point) -> Bool {
  (to.x - from.x) * (point.y - from.y) < (to.y - from.y) * (point.x - from.x)
}

fn crosses_itself(line: Line) -> Bool {
  points = line.poses.map(pose => pose.at)
  for later in 3..points.size {
    for earlier in 1..later - 1 {
      (a, b, c, d) = (points[earlier - 1], points[earlier], points[later - 1], points[later])
      is_near = a.distance_to(c) < 20.0
      if is_near
          and is_left_of(a, b, c) != is_left_of(a, b, d)
          and is_left_of(c, d, a) != is_left_of(c, d, b) {
        return true
      }
    }
  }

  false
}

// It crosses itself, or some part of it turns through three quarters of a circle.
fn is_curled(line: Line) -> Bool {
  var angles: List<F64> = [0.0]
  for at in 0..line.steps() {
    angles.push(angles[at] + turn_between(line.poses[at].angle, line.poses[at + 1].angle))
  }

  crosses_itself(line) or angles.any(one => angles.any(other => one - other > 4.72))
}

test "a drag curls no line that wasn't curled" (seed: u32) {
  set_time_limit(120s)
  drag = trial_for(seed).drag
  for span in drag.spans() {
    if not is_curled(drag.before.doodle.lines[span]) {
      expect not is_curled(drag.shape.doodle.lines[span])
    }
  }
}

test "a dog that's dropped on another walks clear, and the rest stay put" (seed: u32) {
  set_time_limit(120s)
  var rng = random.new(seed)
  layout = Layout.of(tangle(rng.below(25), edit rng))
  dogs = layout.doodle.dogs()
  (leash, host) = (dogs[rng.below(dogs.size)], dogs[rng.below(dogs.size)])
  span = span_to(layout.doodle, leash)
  offset = collar_of(layout, host) - collar_of(layout, leash)
  grip = Grip.dog(leash, Spot { span, index: layout.spines[span].steps() })
  drag = Drag(layout, grip).moved_to(offset)
  if drag.shape.doodle == layout.doodle { return }
  for other, ending in layout.doodle.endings() {
    if other == span { continue }
    expect end_of(drag.shape, other).distance_to(end_of(layout, other)) < 2.0
    if ending is :dog(_) {
      expect end_of(drag.shape, other).distance_to(collar_of(drag.shape, leash)) >= 60.0
    }
  }
}
