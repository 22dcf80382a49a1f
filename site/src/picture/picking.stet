// Which leash a touch on a braid lights, and which stretch a touch or a stroke's end means.
import ../doodle/draft { Spot }
import ../doodle/dragging { Grip }
import ../doodle/handles { Handle, handle_clearance, handles_of }
import ../doodle/layout { Layout, lane_width }
import ../doodle/touch { braid_at, braid_margin, dog_at }
import ../geometry/point { Point }
import ../rules/leash { Leash }
import ./cord { Cord, cords_of, leash_at, leash_near, touch_spacing }
import ./ordering { in_painting_order }
import ./patch { Patch }

// How large a handle is drawn, and how far from its middle a finger can still get it.
pub const handle_radius = 16.0
const handle_reach = 34.0

// No point within a plait is further than this from the middle of a strand.
const widest_chink = 6.0

// Where braids cross, it's the one that's painted last. A touch that just misses gets the nearest.
pub fn leash_seen_at(layout: Layout, point: Point) -> Leash? {
  nearest = try braid_at(layout, point)
  Surface { cords, patches, .. } = Surface.of(layout)
  for patch in reverse patches {
    for cord in cords[patch.span] {
      place = place_under(cord, patch, point, lane_width / 2.0) else continue
      return leash_near(cords[patch.span], place, point)
    }
  }

  leash_at(layout, nearest, point)
}

// What a drag in Reshape takes hold of. Handles are drawn over the dogs, but a touch that just
// misses one only gets it if there's no dog there.
pub fn grip_at(layout: Layout, point: Point) -> Grip? {
  if handle_within(handle_radius, layout, point) is some(handle) { return :handle(handle) }
  if dog_at(layout, point) is some(leash) {
    span = layout.doodle.span_of(leash) else panic("the dog was just touched")
    return :dog(leash, Spot { span, index: layout.spines[span].steps() })
  }

  if handle_within(handle_reach, layout, point) is some(handle) { return :handle(handle) }

  // A stretch between junctions that share a handle moves with them.
  spot = try spot_seen_at(layout, point)
  doodle = layout.doodle
  if doodle.lines[spot.span].steps() < handle_clearance {
    for handle in handles_of(doodle) {
      if handle.has_start_of(doodle, spot.span) and handle.has_end_of(doodle, spot.span) {
        return :handle(handle)
      }
    }
  }

  :stretch(spot)
}

fn handle_within(reach: F64, layout: Layout, point: Point) -> Handle? {
  nearest = try handles_of(layout.doodle).min_by(it => it.place(layout).distance_to(point))
  if nearest.place(layout).distance_to(point) <= reach { nearest } else { none }
}

pub fn spot_seen_at(layout: Layout, point: Point) -> Spot? { Surface.of(layout).spot_at(point) }

// A layout with its strands, and their patches in the order that they're painted. That order is too
// slow to work out at each move of the pen.
pub type Surface { pub readonly layout: Layout, cords: List<List<Cord>>, patches: List<Patch> }

pub fn Surface.of(layout: Layout) -> Surface {
  cords = List.filled_by(layout.spines.size, span => cords_of(layout, span))
  Surface { layout, patches: in_painting_order(layout, cords), cords }
}

// Here too it's the braid that's painted last. A touch in a chink between a plait's strands doesn't
// fall through it.
pub fn Surface.spot_at(self, point: Point) -> Spot? {
  nearest = try braid_at(@layout, point)
  for patch in reverse @patches {
    (span, spine, (from, to)) = (patch.span, @layout.spines[patch.span], patch.extent(@layout))
    first = (from * F64(spine.steps())).floor().to_int_clamped()
    last = (to * F64(spine.steps())).ceil().to_int_clamped()
    part = spine.part(first, last)
    is_under = part.passes_within(@layout.half_width(span) + braid_margin, point)
      and @cords[span].any(cord => place_under(cord, patch, point, widest_chink) is not none)
    if is_under { return Spot { span, index: first + part.nearest(point) } }
  }

  nearest
}

// The place on a cord that a point is at, if its rows in this patch cover the point.
fn place_under(cord: Cord, patch: Patch, point: Point, reach: F64) -> F64? {
  places = cord.curve.places(patch.from, patch.to, touch_spacing)
  places.first_where(it => cord.curve.point_at(it).distance_to(point) < reach)
}
