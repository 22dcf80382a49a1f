// Helpers that find where two strands cross, from their curves and not from their plait.
import ../geometry/point { Point }
import ../picture/cord { Cord }

// The places where two cords cross on the page, within a row of each other. Further apart than
// that, the whole braid is passing over itself.
pub fn crossings(one: Cord, other: Cord) -> List<(F64, F64)> {
  count = one.levels.size * 3
  (first, second) = (sampled(one, count), sampled(other, count))
  var found = List<(F64, F64)>()
  for i in 0..count {
    for j in max(i - 3, 0)..min(i + 4, count) {
      (a, b) = meeting(first[i], first[i + 1], second[j], second[j + 1]) else continue
      found.push(((F64(i) + a) / 3.0, (F64(j) + b) / 3.0))
    }
  }

  found
}

fn sampled(cord: Cord, count: Int) -> List<Point> {
  List.filled_by(count + 1, index => cord.curve.point_at(F64(index) / 3.0))
}

// Where two straight segments cross, as a share of the way along each.
fn meeting(a: Point, b: Point, c: Point, d: Point) -> (F64, F64)? {
  (one, other, gap) = (b - a, d - c, c - a)
  area = one.x * other.y - one.y * other.x
  if area == 0.0 { return none }
  shares = ((gap.x * other.y - gap.y * other.x) / area, (gap.x * one.y - gap.y * one.x) / area)
  if 0.0 <= shares.0 < 1.0 and 0.0 <= shares.1 < 1.0 { shares } else { none }
}
