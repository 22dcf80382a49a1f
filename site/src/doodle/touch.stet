// What's under the pointer.
import ../geometry/point { Point }
import ../rules/leash { Leash }
import ./draft { Spot }
import ./layout { Layout }

const dog_radius = 46.0

// How far outside a braid's edge still counts as on it.
const braid_margin = 16.0

pub fn dog_at(layout: Layout, point: Point) -> Leash? {
  distances = layout.doodle.dogs().filter_map(leash => {
    some((leash, (try layout.place_of(leash)).distance_to(point)))
  })

  (leash, distance) = try distances.min_by(it => it.1)
  if distance < dog_radius { leash } else { none }
}

pub fn braid_at(layout: Layout, point: Point) -> Spot? {
  var best: Spot? = none, least_gap = braid_margin
  for span, spine in layout.spines {
    index = spine.nearest(point)
    distance = spine.poses[index].at.distance_to(point)

    // Near a junction, a point may be within several braids' widths. The nearest spine wins.
    gap = max(distance - layout.half_width(span), distance / 1000.0)
    if gap < least_gap { (best, least_gap) = (Spot { span, index }, gap) }
  }

  best
}
