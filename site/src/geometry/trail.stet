// A trail is the points that a pointer went through. They may be jittery, bunched or far apart.
import ./line { step }
import ./point { Point }

pub fn length(trail: [Point]) -> F64 {
  var total = 0.0
  for index in 1..trail.size { total += trail[index - 1].distance_to(trail[index]) }
  total
}

// The same trail with a point at every step. Both ends stay where they are.
pub fn evened(trail: [Point]) -> List<Point> {
  var points = [trail.first() else return []].list(), due = step
  for index in 1..trail.size {
    (from, to) = (trail[index - 1], trail[index])
    distance = from.distance_to(to)
    while due < distance {
      points.push(from.mix(to, due / distance))
      due += step
    }

    due -= distance
  }

  points.push(trail[trail.size - 1])
  points
}

// Rounds the corners of an even trail. More passes make them rounder.
pub fn softened(trail: [Point], passes: Int) -> List<Point> {
  var points = trail.list()
  for _ in 0..passes {
    before = copy points
    for index in 1..before.size - 1 {
      points[index] = before[index].mix(before[index - 1].mix(before[index + 1], 0.5), 0.5)
    }
  }

  points
}
