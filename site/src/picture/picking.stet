// Which leash a touch on a braid lights.
import ../doodle/layout { Layout, lane_width }
import ../doodle/touch { braid_at }
import ../geometry/point { Point }
import ../rules/leash { Leash }
import ./cord { Cord, Stretch, cords_of, leash_at, leash_near, touch_spacing }
import ./patch { pieces_of }

// Where braids cross, it's the one that's painted last. A touch that just misses gets the nearest.
pub fn leash_seen_at(layout: Layout, point: Point) -> Leash? {
  nearest = try braid_at(layout, point)
  cords = List.filled_by(layout.spines.size, span => cords_of(layout, span))
  for piece in reverse pieces_of(layout, cords) {
    for cord in cords[piece.span] {
      place = place_under(cord, piece.rows, point) else continue
      return leash_near(cords[piece.span], place, point)
    }
  }

  leash_at(layout, nearest, point)
}

// The place on a cord that a point is at, if these rows of it cover the point.
fn place_under(cord: Cord, rows: Stretch, point: Point) -> F64? {
  places = cord.curve.places(rows.from, rows.to, touch_spacing)
  places.first_where(it => cord.curve.point_at(it).distance_to(point) < lane_width / 2.0)
}
