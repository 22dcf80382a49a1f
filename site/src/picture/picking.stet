// What's under the pointer. There's one function for each thing that it could mean:
//
// - `dog_at` is the dog that a touch lights, or that a stroke leads on.
// - `leash_at` is the strand that a touch lights.
// - `spot_at` is the place on a braid that a touch selects, or where a stroke starts or ends.
// - `grip_at` is what a drag in Reshape takes hold of.
//
// Someone who points means what they see, so those all find what's on top. `nearest_spot` doesn't,
// and is for following a braid where it may be hidden.
import ../doodle/draft { Spot }
import ../doodle/dragging { Grip }
import ../doodle/handles { Handle, handle_clearance, handles_of }
import ../doodle/lanes { lane_width }
import ../doodle/layout { Layout }
import ../geometry/point { Point }
import ../rules/leash { Leash }
import ./breed { breed_on }
import ./cord { Cord }
import ./patch { Patch }
import ./surface { Surface }

// How far from a dog's collar still counts as on it.
const dog_radius = 46.0

// How far outside a braid's edge still counts as on it.
const braid_margin = 16.0

// No point within a plait is further than this from the middle of a strand.
const widest_chink = 6.0

// A touch is compared with points on a cord that are this far apart.
const touch_spacing = 1.5

// How large a handle is drawn, and how far from its middle a finger can still get it.
pub const handle_radius = 16.0
const handle_reach = 34.0

// A touch that just misses gets the nearest dog.
pub fn dog_at(layout: Layout, point: Point) -> Leash? {
  offsets = layout.dogs_back_to_front()
    .filter_map(leash => { some((leash, point - (try layout.place_of(leash)))) })

  if offsets.last_where(it => breed_on(it.0).covers(it.1)) is some(seen) { return seen.0 }
  (leash, offset) = try offsets.min_by(it => it.1.length())
  if offset.length() < dog_radius { leash } else { none }
}

// A touch that just misses gets the nearest strand of the nearest braid.
pub fn leash_at(surface: Surface, point: Point) -> Leash? {
  nearest = try nearest_spot(surface.layout, point)
  for patch in reverse surface.patches {
    cords = surface.cords[patch.span]
    for cord in cords {
      place = place_under(cord, patch, point, lane_width / 2.0) else continue
      return leash_among(cords, place.round().to_int_clamped(), point)
    }
  }

  leash_among(surface.cords[nearest.span], knot_after(surface.layout, nearest), point)
}

// A touch in a chink between a plait's strands doesn't fall through it, and one that just misses
// gets the nearest braid.
pub fn spot_at(surface: Surface, point: Point) -> Spot? {
  layout = surface.layout
  nearest = try nearest_spot(layout, point)
  for patch in reverse surface.patches {
    (span, spine) = (patch.span, layout.spines[patch.span])
    (from, to) = patch.extent(layout)
    first = (from * F64(spine.steps())).floor().to_int_clamped()
    part = spine.part(first, (to * F64(spine.steps())).ceil().to_int_clamped())
    is_under = part.passes_within(layout.half_width(span) + braid_margin, point)
      and surface.cords[span].any(cord => place_under(cord, patch, point, widest_chink) is not none)
    if is_under { return Spot { span, index: first + part.nearest(point) } }
  }

  nearest
}

// Handles are drawn over the dogs, but a touch that just misses one only gets it if there's no dog
// there.
pub fn grip_at(surface: Surface, point: Point) -> Grip? {
  (layout, doodle) = (surface.layout, surface.layout.doodle)
  if handle_within(handle_radius, layout, point) is some(handle) { return :handle(handle) }
  if dog_at(layout, point) is some(leash) {
    span = doodle.span_of(leash) else panic("the dog was just touched")
    return :dog(leash, Spot { span, index: layout.spines[span].steps() })
  }

  if handle_within(handle_reach, layout, point) is some(handle) { return :handle(handle) }

  // A stretch between junctions that share a handle moves with them.
  spot = try spot_at(surface, point)
  if doodle.lines[spot.span].steps() < handle_clearance {
    for handle in handles_of(doodle) {
      if handle.has_start_of(doodle, spot.span) and handle.has_end_of(doodle, spot.span) {
        return :handle(handle)
      }
    }
  }

  :stretch(spot)
}

// The place on the nearest braid, whether or not it's on top. It's none for a point on the grass.
pub fn nearest_spot(layout: Layout, point: Point) -> Spot? {
  var best: Spot? = none, least_gap = braid_margin
  for span, spine in layout.spines {
    index = spine.nearest(point)
    distance = spine.poses[index].at.distance_to(point)

    // Near a junction, a point may be within several braids' widths. The nearest spine wins.
    gap = max(distance - layout.half_width(span), distance / 1000.0)
    if gap < least_gap { (best, least_gap) = (Spot { span, index }, gap) }
  }

  best
}

fn handle_within(reach: F64, layout: Layout, point: Point) -> Handle? {
  nearest = try handles_of(layout.doodle).min_by(it => it.place(layout).distance_to(point))
  if nearest.place(layout).distance_to(point) <= reach { nearest } else { none }
}

// The place on a cord that a point is at, if its rows in this patch cover the point.
fn place_under(cord: Cord, patch: Patch, point: Point, reach: F64) -> F64? {
  places = cord.curve.places(patch.from, patch.to, touch_spacing)
  places.first_where(it => cord.curve.point_at(it).distance_to(point) < reach)
}

fn knot_after(layout: Layout, spot: Spot) -> Int {
  share = F64(spot.index) / F64(layout.spines[spot.span].steps())
  layout.knots[spot.span].partition_point(it => it < share)
}

// Which of one span's strands is seen at a point that's near one of its knots.
fn leash_among(cords: [Cord], knot: Int, point: Point) -> Leash? {
  cords.min_by(cord => remoteness(cord, knot, point))?.leash
}

// How far a point is from the part of a cord that's near a knot. A cord that's on top at that point
// counts as nearer than any other.
fn remoteness(cord: Cord, knot: Int, point: Point) -> F64 {
  raised = cord.raised()
  var least = F64.infinity()
  for place in cord.curve.places(max(knot - 2, 0), min(knot + 2, cord.rows()), touch_spacing) {
    distance = cord.curve.point_at(place).distance_to(point)
    is_on_top = distance < lane_width / 2.0 and raised.any(it => it.from <= place <= it.to)
    least = min(least, if is_on_top { distance - lane_width / 2.0 } else { distance })
  }

  least
}
