// Which leash a touch on a braid lights.
import ../doodle/draft { Spot }
import ../doodle/layout { Layout, lane_width }
import ../doodle/touch { braid_at }
import ../geometry/point { Point }
import ../rules/leash { Leash }
import ./cord { Cord, Stretch, cords_of, leash_at }
import ./patch { pieces_of }

// Where braids cross, it's the one that's painted last. A touch that just misses gets the nearest.
pub fn leash_seen_at(layout: Layout, point: Point) -> Leash? {
  nearest = try braid_at(layout, point)
  cords = List.filled_by(layout.spines.size, span => cords_of(layout, span))
  for piece in reverse pieces_of(layout, cords) {
    for cord in cords[piece.span] {
      share = share_under(cord, piece.rows, point) else continue
      index = (share * F64(layout.spines[piece.span].steps())).round().to_int_clamped()
      return leash_at(layout, Spot { span: piece.span, index }, point)
    }
  }

  leash_at(layout, nearest, point)
}

// How far along a cord a point is, from 0 to 1, if these rows of it cover the point.
fn share_under(cord: Cord, rows: Stretch, point: Point) -> F64? {
  for tenths in 0..=(10.0 * (rows.to - rows.from)).to_int_clamped() {
    place = rows.from + F64(tenths) / 10.0
    if cord.curve.point_at(place).distance_to(point) < lane_width / 2.0 {
      return place / cord.curve.end_place()
    }
  }

  none
}
