// Where one braid lies over another, or over itself, its edges cast a shadow on the one beneath.
// Elsewhere they don't, or a leash that only lies beside another would be smeared with black.
import ../doodle/draft { Spot }
import ../doodle/lanes { plaited_lane_width, reach_of }
import ../doodle/layout { Layout, loose_rows_before }
import ../geometry/curve { polyline }
import ../geometry/line { step }
import ../geometry/point { Point, Pose }
import ./patch { Patch }

// Strands that lie side by side are further apart than the corners of one cell.
const cell_size = 6.0

// A braid is looked at this often, both along it and across it. It's also how wide a strip is.
const spacing = 4.0

// A strand that's going under a braid runs no further than this for each 1 that it gets nearer,
// which is an angle of 25 degrees. Any flatter, and it's lying alongside.
const longest_slant = 2.4

// At a junction, a braid is taken to go straight on for this many steps.
const overrun = 3

// A shadow is a few strips beside a braid's edge, each paler than the last. Each stops where the
// braid beneath it does, so that none smudges the lawn.
const darknesses = [0.85, 0.76, 0.6, 0.42, 0.25, 0.1]

pub data Strip { path: Text, darkness: F64 }

// A place on the middle of a braid.
data Station { pose: Pose, spot: Spot, is_plaited: Bool }

// A place on a braid, and how far it is to the right of the middle.
data Mark { spot: Spot, is_plaited: Bool, offset: F64 }

// The braid that's been painted last in each cell of the page.
type Cover { cells: Map<(Int, Int), Mark> = Map() }

// The patches have to be in the order that they're painted, and there's a shadow for each.
pub fn shadows_of(layout: Layout, patches: [Patch]) -> List<List<Strip>> {
  var cover = Cover {}, shadows = List<List<Strip>>()
  for patch in patches {
    stations = stations_of(layout, patch)
    reach = reach_of(layout.weave.braids[patch.span].count)
    shadows.push(cover.shadow(layout, stations, reach))
    for station in stations { cover.add(station, reach) }
  }

  shadows
}

fn stations_of(layout: Layout, patch: Patch) -> List<Station> {
  (spine, knots) = (layout.spines[patch.span], layout.knots[patch.span])
  (from, to) = patch.extent(layout)
  (plait_start, plait_end) = (knots[loose_rows_before(patch.span)], knots[knots.size - 2])
  parts = ((to - from) * spine.length() / spacing).ceil()
  List.filled_by(parts.to_int_clamped() + 1, part => {
    share = from + (to - from) * F64(part) / parts
    index = (share * F64(spine.steps())).to_int_clamped()
    Station {
      pose: spine.pose_at(share),
      spot: Spot { span: patch.span, index },
      is_plaited: plait_start < share < plait_end,
    }
  })
}

fn Cover.add(edit self, station: Station, reach: F64) {
  (left, right) = (station.pose.beside(-reach), station.pose.beside(reach))
  parts = max((2.0 * reach / spacing).ceil().to_int_clamped(), 1)
  for part in 0..=parts {
    share = F64(part) / F64(parts)
    @cells[cell_of(left.mix(right, share))] = Mark {
      spot: station.spot,
      is_plaited: station.is_plaited,
      offset: reach * (2.0 * share - 1.0),
    }
  }
}

fn Cover.shadow(self, layout: Layout, stations: [Station], reach: F64) -> List<Strip> {
  sides = [-1.0, 1.0].filter(
    side => stations.any(it => @mark_under(layout, it, side * reach) is not none)
  )
  var strips = List<Strip>()
  for depth, darkness in darknesses {
    // A thin braid is easy to tell from a wide one, and a long shadow would hide too much.
    if F64(depth - 1) * spacing > reach { break }
    offset = reach + spacing * F64(depth + 1)
    path = sides.map(side => @path_over(layout, stations, side * offset)).join("")
    if not path.is_empty() { strips.push(Strip { path, darkness }) }
  }

  strips
}

// The parts of a line beside a braid where another braid is on its way under it.
fn Cover.path_over(self, layout: Layout, stations: [Station], offset: F64) -> Text {
  is_over = stations.map(station => {
    @mark_under(layout, station, offset) is some(below)
      and goes_under(layout, below, station, offset)
  })

  var path = "", run = List<Point>()
  for at, station in stations {
    is_near = is_over[max(at - 1, 0)..min(at + 2, stations.size)].has(true)
    if is_near { run.push(station.pose.beside(offset)) }
    if not run.is_empty() and (not is_near or at == stations.size - 1) {
      path.add(polyline(run))
      run.clear()
    }
  }

  path
}

fn Cover.mark_under(self, layout: Layout, station: Station, offset: F64) -> Mark? {
  below = try @cells.get(cell_of(station.pose.beside(offset)))
  if layout.doodle.are_close_along(below.spot, station.spot) { none } else { below }
}

// Whether the strand that's this far beside a braid crosses the braid's edge close by. It has to be
// seen outside the outermost strand, and also to get a whole lane past it. A flat strand keeps to
// its own lane, but a plaited one goes from side to side of its braid.
fn goes_under(layout: Layout, below: Mark, top: Station, offset: F64) -> Bool {
  (reach, side) = (reach_of(layout.weave.braids[top.spot.span].count), offset / offset.abs())
  steps = (offset.abs() - reach + plaited_lane_width) * longest_slant / step
  edge = reach_of(layout.weave.braids[below.spot.span].count)
  lanes: List<F64> = if below.is_plaited { [-edge, edge] } else { [below.offset] }

  var is_seen = false, is_past = false
  for share in [0.0, 1.0, -1.0, 0.5, -0.5] {
    pose = pose_along(layout, below.spot, steps * share)
    abreast = pose_abreast(layout, top, pose.at) else continue
    for lane in lanes {
      outside = side * abreast.sideways_to(pose.beside(lane)) - reach
      is_seen = is_seen or outside >= spacing
      is_past = is_past or outside <= -plaited_lane_width
      if is_seen and is_past { return true }
    }
  }

  false
}

// The pose that's some steps on from a spot, or as far toward that as its span goes.
fn pose_along(layout: Layout, spot: Spot, steps: F64) -> Pose {
  spine = layout.spines[spot.span]
  index = spot.index + steps.round().to_int_clamped()
  if spine.poses.get(index) is some(pose) { return pose }

  (end, is_junction) = if index < 0 {
    (0, spot.span > 0)
  } else {
    (spine.steps(), layout.doodle.endings()[spot.span] is not :dog(_))
  }

  beyond = if is_junction { (index - end).clamp(-overrun, overrun) } else { 0 }
  spine.poses[end].advanced(F64(beyond) * step, 0.0)
}

// The pose near a station that has a point at its side, or none if the span ends short of that.
fn pose_abreast(layout: Layout, near: Station, point: Point) -> Pose? {
  spine = layout.spines[near.spot.span]
  ahead = (forward(near.pose, point) / step).round().to_int_clamped()
  pose = spine.poses[spine.nearest_from((near.spot.index + ahead).clamp(0, spine.steps()), point)]
  if forward(pose, point).abs() > F64(overrun) * step { none } else { pose }
}

fn forward(pose: Pose, point: Point) -> F64 {
  (point.x - pose.at.x) * pose.angle.cos() + (point.y - pose.at.y) * pose.angle.sin()
}

fn cell_of(point: Point) -> (Int, Int) {
  ((point.x / cell_size).floor().to_int_clamped(), (point.y / cell_size).floor().to_int_clamped())
}
