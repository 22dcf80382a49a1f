// What's under the pointer.
import ../geometry/point { Point }
import ../picture/breed { breed_on }
import ../rules/leash { Leash }
import ./draft { Spot }
import ./layout { Layout }

// How far from a dog's collar still counts as on it.
const dog_radius = 46.0

// How far outside a braid's edge still counts as on it.
pub const braid_margin = 16.0

// The dog that's seen at a point. A touch that just misses gets the nearest.
pub fn dog_at(layout: Layout, point: Point) -> Leash? {
  offsets = layout.dogs_back_to_front()
    .filter_map(leash => { some((leash, point - (try layout.place_of(leash)))) })

  if offsets.last_where(it => breed_on(it.0).covers(it.1)) is some(seen) { return seen.0 }
  (leash, offset) = try offsets.min_by(it => it.1.length())
  if offset.length() < dog_radius { leash } else { none }
}

// The nearest braid, whether or not it's on top.
pub fn braid_at(layout: Layout, point: Point) -> Spot? {
  var best: Spot? = none, least_gap = braid_margin
  for span, spine in layout.spines {
    index = spine.nearest(point)
    distance = spine.poses[index].at.distance_to(point)

    // Near a junction, a point may be within several braids' widths. The nearest spine wins.
    gap = max(distance - layout.half_width(span), distance / 1000.0)
    if gap < least_gap { (best, least_gap) = (Spot { span, index }, gap) }
  }

  best
}
