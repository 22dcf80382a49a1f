// Finds the seams between patches, and the patches that lie across them.
import ../geometry/point { Point }
import ../rules/network { Ending }
import ./cord { Cord, Stretch }
import ./stacking { Pair, Straddle, stacked }

// The rows of a span that one patch paints.
pub data Piece { span: Int, rows: Stretch }

// Strands whose points are nearer than this may overlap. It's less than a lane's width, so the arms
// of a junction don't count as overlapping while they're side by side.
const reach = 7.5

// Points on some strands, and a circle that has them all.
data Cloud { points: List<Point>, middle: Point, radius: F64 }

data Seam { pieces: (Int, Int), cloud: Cloud }

// The pieces have to be listed span by span, each from its start. Returns their numbers.
pub fn painting_order(endings: [Ending], cords: [List<Cord>], pieces: [Piece]) -> List<Int> {
  var fixed = List<Pair>(), seams = List<Seam>()
  for number, piece in pieces {
    own = cords[piece.span]
    if piece.rows.from > 0.0 {
      // A patch finishes the row before it, so within a span they keep their order.
      fixed.push(Pair { under: number - 1, over: number })
      cloud = Cloud.along(own, piece.rows.from - 1.0, piece.rows.from)
      seams.push(Seam { pieces: (number - 1, number), cloud })
      continue
    }

    for feeder, ending in endings {
      if not ending.leads_to(piece.span) { continue }
      last = pieces.find_last_where(it => it.span == feeder) else panic("a span has a patch")
      passing = own.filter(cord => cords[feeder].any(it => it.leash == cord.leash))
      seams.push(Seam { pieces: (last, number), cloud: Cloud.along(passing, 0.0, 0.0) })
    }
  }

  var straddles = List<Straddle>()
  for number, piece in pieces {
    cloud = Cloud.along(cords[piece.span], max(piece.rows.from - 1.0, 0.0), piece.rows.to)
    for seam in seams {
      if number != seam.pieces.0 and number != seam.pieces.1 and cloud.touches(seam.cloud) {
        straddles.push(Straddle { patch: number, seam: seam.pieces })
      }
    }
  }

  stacked(pieces.size, fixed, straddles)
}

fn Cloud.along(cords: [Cord], from: F64, to: F64) -> Cloud {
  points =
    cords.flat_map(cord => cord.curve.places(from, to, reach).map(it => cord.curve.point_at(it)))
  middle = points[0].mix(points[points.size - 1], 0.5)
  Cloud { points, middle, radius: points.map(it => it.distance_to(middle)).max() else 0.0 }
}

fn Cloud.may_touch(self, point: Point, radius: F64) -> Bool {
  @middle.distance_to(point) < @radius + radius + reach
}

fn Cloud.touches(self, other: Cloud) -> Bool {
  @may_touch(other.middle, other.radius)
    and @points.any(
      point => other.may_touch(point, 0.0) and other.points.any(it => it.distance_to(point) < reach)
    )
}
