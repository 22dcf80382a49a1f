import ./point { turn_between }

const origin = Pose { at: Point {}, angle: 0.0 }

fn spread(x: u8, y: u8) -> Point { Point { x: F64(x) * 3.0, y: F64(y) * 3.0 } }

// Each step is about the right length, goes the way that it faces, and turns no faster than it may.
fn is_smooth(line: Line) -> Bool {
  every index in 0..line.steps() {
    (from, to) = (line.poses[index], line.poses[index + 1])
    distance = from.at.distance_to(to.at)
    0.85 * step < distance < 1.15 * step
      and from.bearing_of(to.at).abs() < 0.1
      and turn_between(from.angle, to.angle).abs() < 1.01 * distance / turn_radius
  }
}

test "a straight trail is followed to its end" {
  line = walk(origin, [Point {}, Point { x: 400.0 }])
  expect line.steps() == 50 and line.end().at.distance_to(Point { x: 400.0 }) < 0.001
}

test "a sharp corner is rounded, without straying far" {
  line = walk(origin, [Point {}, Point { x: 300.0 }, Point { x: 300.0, y: 300.0 }])
  expect is_smooth(line)
  expect line.poses.all(pose => min(pose.at.y.abs(), (pose.at.x - 300.0).abs()) < 25.0)
  expect line.end().at.distance_to(Point { x: 300.0, y: 300.0 }) < step
}

test "any scribble becomes a smooth line that ends near its end" (
  first: (u8, u8),
  rest: List<(u8, u8)>,
) {
  points = ([first].list() + rest).map(((x, y)) => spread(x, y))
  line = walk(origin, points)
  expect is_smooth(line) and line.start() == origin
  expect line.end().at.distance_to(points[points.size - 1]) < lookahead
}

test "a line that joins arrives exactly, and facing the right way" (
  corners: List<(u8, u8)>,
  x: u8,
  y: u8,
  angle: u8,
) {
  end = Pose { at: spread(x, y), angle: F64(angle) / 40.0 }
  line = walk_to(origin, corners.map(corner => spread(corner.0, corner.1)) + [end.at], end)
  expect is_smooth(line) and line.start() == origin and line.end() == end
}

test "a line can join at a place that's only a step ahead" {
  end = Pose { at: Point { x: 9.0 }, angle: 0.0 }
  line = walk_to(origin, [end.at], end)
  expect is_smooth(line) and line.end() == end
}

test "the quick test of whether a line passes a point agrees with its distance" (
  corners: List<(u8, u8)>,
  x: u8,
  y: u8,
) {
  (line, point) = (walk(origin, corners.map(it => spread(it.0, it.1))), spread(x, y))
  distance = line.distance_to(point)
  expect line.passes_within(distance + 0.01, point)
    and not line.passes_within(distance - 0.01, point)
}
