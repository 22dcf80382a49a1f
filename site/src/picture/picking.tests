import random

import ../testing/doodles { bent_trunk, stroke, surface_of, three_dogs }
import ../testing/painter { Painting, painting_of }
import ../testing/tangles { tangle }

// The color at a bit's middle, unless that's so near the edge of another that a finger can't tell.
fn plainly_seen(painting: Painting, index: Int) -> Leash? {
  bit = painting.bits[index]
  is_clear = painting.bits.all(
    it => it.leash == bit.leash
      or it.middle.distance_to(bit.middle) > 7.0
      or (it.height else 0) < (bit.height else 0)
  )
  if is_clear { bit.leash } else { none }
}

test "a touch on a strand that's in plain sight lights it, whatever lies underneath" (seed: u32) {
  set_time_limit(120s)
  var rng = random.new(seed)
  doodle = tangle(rng.below(12), edit rng)
  (surface, painting) = (surface_of(doodle), painting_of(doodle))
  for _ in 0..20 {
    index = rng.below(painting.bits.size)
    leash = plainly_seen(painting, index) else continue
    expect leash_at(surface, painting.bits[index].middle) == leash
  }
}

test "a touch on a crossing finds the leash that's on top" {
  surface = surface_of(three_dogs())
  for cord in surface.cords[0] {
    for row, here in cord.levels {
      if here != :over { continue }
      point = cord.curve.point_at(F64(row) + 0.5)
      expect leash_at(surface, point) == cord.leash

      // This is how it's found for a touch that misses every strand.
      spot = nearest_spot(surface.layout, point) else panic("the point is on the trunk")
      expect leash_among(surface.cords[spot.span], knot_after(surface.layout, spot), point)
        == cord.leash
    }
  }
}

test "a touch where a branch passes over the trunk lights the branch" {
  doodle = stroke(three_dogs(), [(300, 330), (400, 540), (600, 540), (600, 60)]).doodle
  expect leash_at(surface_of(doodle), Point { x: 602.0, y: F64(each(322..339)) }) == :green
}

test "a touch finds the strand that's seen in the long rows of a wide braid's turn" {
  set_time_limit(120s)
  doodle = bent_trunk(12, [(600, 330), (600, 750)])
  (surface, painting) = (surface_of(doodle), painting_of(doodle))
  corner = Point { x: 600.0, y: 330.0 }
  for index in 0..painting.bits.size by 5 {
    if painting.bits[index].middle.distance_to(corner) > 50.0 { continue }
    leash = plainly_seen(painting, index) else continue
    expect leash_at(surface, painting.bits[index].middle) == leash
  }
}

test "where a wide braid crosses itself, a touch anywhere on the top part takes hold of that" {
  set_time_limit(120s)

  // It goes along y = 330, and later comes down over that at x = 450.
  surface = surface_of(bent_trunk(12, [(700, 330), (700, 100), (450, 100), (450, 750)]))
  for x in 407..=493 by 7 {
    point = Point { x: F64(x), y: 300.0 + F64(x * 13 % 60) }
    spot = spot_at(surface, point) else panic("the point is on the braid")
    held = surface.layout.spines[spot.span].poses[spot.index].at
    expect held.distance_to(Point { ..point, x: 450.0 }) < 6.0
  }
}

test "a touch where a branch passes over the trunk takes hold of the branch" {
  doodle = stroke(three_dogs(), [(300, 330), (400, 540), (600, 540), (600, 60)]).doodle
  point = Point { x: 602.0, y: F64(each(322..339)) }
  expect spot_at(surface_of(doodle), point)?.span == doodle.span_of(:green)
}
