import ./point { Point }

// A cubic Bézier curve.
data Cubic { start: Point, pull: Point, push: Point, end: Point }

// A smooth curve through some knots. A place on it is a number that's 0 at the first knot, 1 at the
// second and so on.
pub type Curve { cubics: List<Cubic> }

// The curve leaves the first knot and reaches the last at the angles that are given.
pub fn Curve.through(knots: [Point], start_angle: F64, end_angle: F64) -> Curve {
  require knots.size >= 2

  last = knots.size - 1
  velocities = List<Point>.filled_by(knots.size, index => {
    if index == 0 {
      return Point.toward(start_angle) * knots[0].distance_to(knots[1])
    }

    if index == last {
      return Point.toward(end_angle) * knots[last].distance_to(knots[last - 1])
    }

    (knots[index + 1] - knots[index - 1]) / 2.0
  })

  Curve {
    cubics: List.filled_by(last, index => {
      (start, end) = (knots[index], knots[index + 1])

      // Any faster, and a short part that follows a long one would overshoot.
      fastest = 1.5 * start.distance_to(end)
      Cubic {
        start,
        pull: start + capped(velocities[index], fastest) / 3.0,
        push: end - capped(velocities[index + 1], fastest) / 3.0,
        end,
      }
    }),
  }
}

fn capped(velocity: Point, speed: F64) -> Point {
  if velocity.length() > speed { velocity * (speed / velocity.length()) } else { velocity }
}

pub fn Curve.end_place(self) -> F64 { F64(@cubics.size) }

pub fn Curve.point_at(self, place: F64) -> Point {
  index = @index_at(place)
  share = place - F64(index)
  @cubics[index].blossom(share, share, share)
}

// Places from one knot to another, which are no more than about `spacing` apart on the page.
pub fn Curve.places(self, from: Int, to: Int, spacing: F64) -> List<F64> {
  var places = List<F64>()
  for index in from..to {
    chord = @cubics[index].start.distance_to(@cubics[index].end)
    count = (chord / spacing).ceil().to_int_clamped()
    for part in 0..count { places.push(F64(index) + F64(part) / F64(count)) }
  }

  places + [F64(to)]
}

// The part between two places, as an SVG path. It may run a little past either end.
pub fn Curve.path(self, from: F64, to: F64) -> Text {
  var path = "M{coordinates(@point_at(from))}"
  (first, last) = (@index_at(from), @index_at(to - 1e-6))
  for index in first..=last {
    a = if index == first { from - F64(index) } else { 0.0 }
    b = if index == last { to - F64(index) } else { 1.0 }
    cubic = @cubics[index]
    path.add("C{coordinates(cubic.blossom(a, a, b))} {coordinates(cubic.blossom(a, b, b))}")
    path.add(" {coordinates(cubic.blossom(b, b, b))}")
  }

  path
}

fn Curve.index_at(self, place: F64) -> Int { place.floor().to_int_clamped(0, @cubics.size - 1) }

// This is de Casteljau's construction, with a share of its own for each of the three rounds. The
// control points of the part from a to b are the blossoms aaa, aab, abb and bbb.
fn Cubic.blossom(self, first: F64, second: F64, third: F64) -> Point {
  middle = @pull.mix(@push, first)
  @start
    .mix(@pull, first)
    .mix(middle, second)
    .mix(middle.mix(@push.mix(@end, first), second), third)
}

pub fn coordinates(point: Point) -> Text { "{point.x.to_fixed(1)} {point.y.to_fixed(1)}" }

// An SVG path of straight lines.
pub fn polyline(points: [Point]) -> Text { "M" + points.map(coordinates).join("L") }

test "a part of a curve is written as an SVG path" {
  curve = Curve.through([Point {}, Point { x: 6.0 }, Point { x: 12.0 }], 0.0, 0.0)
  expect curve.path(0.5, 2.0) == "M3.0 0.0C4.0 0.0 5.0 0.0 6.0 0.0C8.0 0.0 10.0 0.0 12.0 0.0"
}
