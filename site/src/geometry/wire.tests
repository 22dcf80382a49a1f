import random { Rng }

import ./steering { walk }

const origin = Pose { at: Point {}, angle: 0.0 }

const fixed = Give { radius: turn_radius }
const loose = Give { radius: turn_radius, end_can_swivel: true }

fn straight(length: F64) -> Line { walk(origin, [Point { x: length }]) }

// Its steps are even, each goes the way that it faces, and none turns too tightly.
fn is_smooth(line: Line) -> Bool {
  every index in 0..line.steps() {
    (from, to) = (line.poses[index], line.poses[index + 1])
    (distance, turn) = (from.at.distance_to(to.at), turn_between(from.angle, to.angle))
    0.75 * step < distance < 1.2 * step
      and turn.abs() < 1.01 * distance / turn_radius
      and (from.bearing_of(to.at) - turn / 2.0).abs() < 0.06
  }
}

test "a straight line that's pulled aside in the middle makes one even bow" {
  line = bent(straight(560.0), 35, Point { y: 150.0 }, fixed) else panic("it didn't bend")
  expect line.start() == origin and line.end() == straight(560.0).end()
  expect line.distance_to(Point { x: 280.0, y: 150.0 }) < 4.5
  expect line.poses.all(pose => -0.1 < pose.at.y < 150.5) and is_smooth(line)
  expect line.poses.all(pose => line.distance_to(Point { ..pose.at, x: 560.0 - pose.at.x }) < 0.5)
}

test "a straight line stays straight when an end slides along it" {
  x = each(48.0, 200.0, 1500.0)
  line = with_end(straight(800.0), Pose { at: Point { x }, angle: 0.0 }, fixed) else panic("stuck")
  expect line.poses.all(pose => pose.at.y.abs() < 0.01) and line.length().is_near(x, 8.0)
}

test "a short line can't be pulled far aside, and no line can by its very end" {
  expect bent(straight(64.0), 4, Point { y: 30.0 }, fixed) is none
  expect bent(straight(400.0), each(0, 50), Point { y: 30.0 }, loose) is none
}

test "the far parts of a long line stay as they are" {
  line = bent(straight(4000.0), 250, Point { y: 100.0 }, loose) else panic("it didn't bend")
  expect line.poses.all(pose => pose.at.y == 0.0 or (pose.at.x - 2000.0).abs() < 640.0)
}

fn offset_within(reach: F64, edit rng: Rng) -> Point {
  Point { x: 2.0 * rng.float() - 1.0, y: 2.0 * rng.float() - 1.0 } * reach
}

test "however a line is pulled, it's smooth and goes through its pins" (seed: u32, swivels: Bool) {
  var rng = random.new(seed)
  corners = List.filled_by(1 + rng.below(4), _ => offset_within(400.0, edit rng))
  line = walk(origin, [Point { x: 100.0 }].list() + corners)
  (index, offset) = (rng.below(line.steps()), offset_within(300.0, edit rng))
  if bent(line, index, offset, if swivels { loose } else { fixed }) is some(after) {
    expect is_smooth(after) and after.start() == line.start() and after.end().at == line.end().at
    expect after.distance_to(line.poses[index].at + offset) < 4.6
    expect swivels or after.end() == line.end()
  }

  start = Pose { at: offset, angle: rng.float() - 0.5 }
  if with_start(line, start, if swivels { loose } else { fixed }) is some(after) {
    expect is_smooth(after) and after.start() == start and after.end().at == line.end().at
  }

  end = Pose { at: line.end().at + offset, angle: line.end().angle + rng.float() - 0.5 }
  if with_end(line, end, fixed) is some(after) {
    expect is_smooth(after) and after.start() == line.start() and after.end() == end
  }
}
