// Finds the seams between patches, and the patches that lie across them.
import ../geometry/point { Point }
import ../rules/network { Ending }
import ./cord { Cord, Stretch }
import ./stacking { Pair, Straddle, keeps_seams_whole, stacked }

// The rows of a span that one patch paints.
pub data Piece { span: Int, rows: Stretch }

// Strands whose points are nearer than this may overlap. It's less than a lane's width, so the arms
// of a junction don't count as overlapping while they're side by side.
const reach = 7.5

// A doodle with more patches than this is a scribble, and stacking it again would take too long.
const most_stacked_twice = 600

// Points on some strands, and a circle that has them all.
data Cloud { points: List<Point>, middle: Point, radius: F64 }

data Seam { pieces: (Int, Int), cloud: Cloud }

// The pieces have to be listed span by span, each from its start. Returns their numbers.
pub fn painting_order(endings: [Ending], cords: [List<Cord>], pieces: [Piece]) -> List<Int> {
  in_turn = List<Pair>
    .filled_by(pieces.size, number => Pair { under: number - 1, over: number })
    .filter(pair => pieces[pair.over].rows.from > 0.0)
  straddles = straddles_of(endings, cords, pieces, 0.0)
  order = stacked(pieces.size, in_turn, straddles)
  if keeps_seams_whole(order, straddles) or pieces.size > most_stacked_twice { return order }

  // A loop that lies across both of its own junctions has to go under an earlier part of itself.
  either_way = straddles_of(endings, cords, pieces, 1.0)
  freer = stacked(pieces.size, [], either_way)
  if keeps_seams_whole(freer, either_way) { freer } else { order }
}

// A patch finishes the row before it. If it may be painted after the next, it also starts that
// one's, and so goes a row ahead.
fn straddles_of(
  endings: [Ending],
  cords: [List<Cord>],
  pieces: [Piece],
  ahead: F64,
) -> List<Straddle> {
  var seams = List<Seam>()
  for number, piece in pieces {
    own = cords[piece.span]
    if piece.rows.from > 0.0 {
      cloud = Cloud.along(own, piece.rows.from - 1.0, piece.rows.from + ahead)
      seams.push(Seam { pieces: (number - 1, number), cloud })
      continue
    }

    for feeder, ending in endings {
      if not ending.leads_to(piece.span) { continue }
      last = pieces.find_last_where(it => it.span == feeder) else panic("a span has a patch")
      passing = own.filter(cord => cords[feeder].any(it => it.leash == cord.leash))
      seams.push(Seam { pieces: (last, number), cloud: Cloud.along(passing, 0.0, 0.0) })
    }
  }

  var straddles = List<Straddle>()
  for number, piece in pieces {
    own = cords[piece.span]
    cloud = Cloud.along(
      own,
      max(piece.rows.from - 1.0, 0.0),
      min(piece.rows.to + ahead, own[0].curve.end_place()),
    )
    for seam in seams {
      if number != seam.pieces.0 and number != seam.pieces.1 and cloud.touches(seam.cloud) {
        straddles.push(Straddle { patch: number, seam: seam.pieces })
      }
    }
  }

  straddles
}

fn Cloud.along(cords: [Cord], from: F64, to: F64) -> Cloud {
  points =
    cords.flat_map(cord => cord.curve.places(from, to, reach).map(it => cord.curve.point_at(it)))
  middle = points[0].mix(points[points.size - 1], 0.5)
  Cloud { points, middle, radius: points.map(it => it.distance_to(middle)).max() else 0.0 }
}

fn Cloud.may_touch(self, point: Point, radius: F64) -> Bool {
  @middle.distance_to(point) < @radius + radius + reach
}

fn Cloud.touches(self, other: Cloud) -> Bool {
  @may_touch(other.middle, other.radius)
    and @points.any(
      point => other.may_touch(point, 0.0) and other.points.any(it => it.distance_to(point) < reach)
    )
}
