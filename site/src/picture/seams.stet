// Finds the seams between patches, and the patches that lie across them.
import ../geometry/point { Point }
import ../rules/network { Ending }
import ./cord { Cord }
import ./patch { Patch }
import ./stacking { Straddle }

// Strands whose points are nearer than this may overlap. It's less than a lane's width, so the arms
// of a junction don't count as overlapping while they're side by side.
const reach = 7.5

// Points on some strands, and a circle that has them all.
data Cloud { points: List<Point>, middle: Point, radius: F64 }

data Seam { patches: (Int, Int), cloud: Cloud }

// The patches have to be listed span by span, each from its start. Each one's paint reaches a row
// back into the patch before it, and `rows_ahead` into the next.
pub fn straddles_of(
  endings: [Ending],
  cords: [List<Cord>],
  patches: [Patch],
  rows_ahead: Int,
) -> List<Straddle> {
  seams = seams_of(endings, cords, patches, rows_ahead)
  var straddles = List<Straddle>()
  for number, patch in patches {
    own = cords[patch.span]
    cloud = Cloud.along(own, max(patch.from - 1, 0), min(patch.to + rows_ahead, own[0].rows()))
    for seam in seams {
      if number != seam.patches.0 and number != seam.patches.1 and cloud.touches(seam.cloud) {
        straddles.push(Straddle { patch: number, seam: seam.patches })
      }
    }
  }

  straddles
}

// There's a seam at the start of each patch but the trunk's first, and two after a join.
fn seams_of(
  endings: [Ending],
  cords: [List<Cord>],
  patches: [Patch],
  rows_ahead: Int,
) -> List<Seam> {
  var seams = List<Seam>()
  for number, patch in patches {
    own = cords[patch.span]
    if patch.from > 0 {
      cloud = Cloud.along(own, patch.from - 1, patch.from + rows_ahead)
      seams.push(Seam { patches: (number - 1, number), cloud })
      continue
    }

    for feeder, ending in endings {
      if not ending.leads_to(patch.span) { continue }
      last = patches.find_last_where(it => it.span == feeder) else panic("a span has a patch")
      passing = own.filter(cord => cords[feeder].any(it => it.leash == cord.leash))
      seams.push(Seam { patches: (last, number), cloud: Cloud.along(passing, 0, 0) })
    }
  }

  seams
}

fn Cloud.along(cords: [Cord], from: Int, to: Int) -> Cloud {
  points =
    cords.flat_map(cord => cord.curve.places(from, to, reach).map(it => cord.curve.point_at(it)))
  middle = points[0].mix(points[points.size - 1], 0.5)
  Cloud { points, middle, radius: points.map(it => it.distance_to(middle)).max() else 0.0 }
}

fn Cloud.may_touch(self, point: Point, radius: F64) -> Bool {
  @middle.distance_to(point) < @radius + radius + reach
}

fn Cloud.touches(self, other: Cloud) -> Bool {
  @may_touch(other.middle, other.radius)
    and @points.any(
      point => other.may_touch(point, 0.0) and other.points.any(it => it.distance_to(point) < reach)
    )
}
