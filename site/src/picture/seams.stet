// Finds the seams between patches, and the patches that lie across them.
import ../doodle/layout { Layout }
import ../geometry/point { Point }
import ../rules/network { Ending }
import ./cord { Cord }
import ./patch { Patch, patches_of }
import ./stacking { Pair, Straddle, keeps_seams_whole, stacked }

// Strands whose points are nearer than this may overlap. It's less than a lane's width, so the arms
// of a junction don't count as overlapping while they're side by side.
const reach = 7.5

// A doodle with more patches than this is a scribble, and stacking it again would take too long.
const most_stacked_twice = 600

// Points on some strands, and a circle that has them all.
data Cloud { points: List<Point>, middle: Point, radius: F64 }

data Seam { patches: (Int, Int), cloud: Cloud }

pub fn in_painting_order(layout: Layout, cords: [List<Cord>]) -> List<Patch> {
  patches = patches_of(layout)
  painting_order(layout.doodle.endings(), cords, patches).map(number => patches[number])
}

// The patches have to be listed span by span, each from its start. Returns their numbers.
fn painting_order(endings: [Ending], cords: [List<Cord>], patches: [Patch]) -> List<Int> {
  in_turn = List<Pair>
    .filled_by(patches.size, number => Pair { under: number - 1, over: number })
    .filter(pair => patches[pair.over].from > 0)
  straddles = straddles_of(endings, cords, patches, 0)
  order = stacked(patches.size, in_turn, straddles)
  if keeps_seams_whole(order, straddles) or patches.size > most_stacked_twice { return order }

  // A loop that lies across both of its own junctions has to go under an earlier part of itself.
  either_way = straddles_of(endings, cords, patches, 1)
  freer = stacked(patches.size, [], either_way)
  if keeps_seams_whole(freer, either_way) { freer } else { order }
}

// A patch finishes the row before it. If it may be painted after the next, it also starts that
// one's, and so goes a row ahead.
fn straddles_of(
  endings: [Ending],
  cords: [List<Cord>],
  patches: [Patch],
  ahead: Int,
) -> List<Straddle> {
  var seams = List<Seam>()
  for number, patch in patches {
    own = cords[patch.span]
    if patch.from > 0 {
      cloud = Cloud.along(own, patch.from - 1, patch.from + ahead)
      seams.push(Seam { patches: (number - 1, number), cloud })
      continue
    }

    for feeder, ending in endings {
      if not ending.leads_to(patch.span) { continue }
      last = patches.find_last_where(it => it.span == feeder) else panic("a span has a patch")
      passing = own.filter(cord => cords[feeder].any(it => it.leash == cord.leash))
      seams.push(Seam { patches: (last, number), cloud: Cloud.along(passing, 0, 0) })
    }
  }

  var straddles = List<Straddle>()
  for number, patch in patches {
    own = cords[patch.span]
    cloud = Cloud.along(own, max(patch.from - 1, 0), min(patch.to + ahead, own[0].rows()))
    for seam in seams {
      if number != seam.patches.0 and number != seam.patches.1 and cloud.touches(seam.cloud) {
        straddles.push(Straddle { patch: number, seam: seam.patches })
      }
    }
  }

  straddles
}

fn Cloud.along(cords: [Cord], from: Int, to: Int) -> Cloud {
  points =
    cords.flat_map(cord => cord.curve.places(from, to, reach).map(it => cord.curve.point_at(it)))
  middle = points[0].mix(points[points.size - 1], 0.5)
  Cloud { points, middle, radius: points.map(it => it.distance_to(middle)).max() else 0.0 }
}

fn Cloud.may_touch(self, point: Point, radius: F64) -> Bool {
  @middle.distance_to(point) < @radius + radius + reach
}

fn Cloud.touches(self, other: Cloud) -> Bool {
  @may_touch(other.middle, other.radius)
    and @points.any(
      point => other.may_touch(point, 0.0) and other.points.any(it => it.distance_to(point) < reach)
    )
}
