// Where one braid lies over another, or over itself, its edges cast a shadow on the one beneath.
// Elsewhere they don't, or the arms of every junction would darken each other.
import ../doodle/draft { Spot }
import ../doodle/layout { Layout, reach_of }
import ../geometry/curve { polyline }
import ../geometry/point { Point, Pose }
import ./seams { Piece }

// Strands that lie side by side are further apart than the corners of one cell.
const cell_size = 6.0

// A braid is looked at this often, both along it and across it. It's also how wide a strip is.
const spacing = 4.0

// Parts of a braid that are fewer steps apart than this can't lie over each other.
const shortest_crossing = 16

// A shadow is a few strips beside a braid's edge, each paler than the last. Each stops where the
// braid beneath it does, so that none smudges the lawn.
const darknesses = [0.85, 0.76, 0.6, 0.42, 0.25, 0.1]

pub data Strip { path: Text, darkness: F64 }

// A place on the middle of a braid.
data Station { pose: Pose, spot: Spot }

// The braid that's been painted last in each cell of the page.
type Cover { cells: Map<(Int, Int), Spot> = Map() }

// The pieces have to be in the order that they're painted, and there's a shadow for each.
pub fn shadows_of(layout: Layout, pieces: [Piece]) -> List<List<Strip>> {
  var cover = Cover {}, shadows = List<List<Strip>>()
  for piece in pieces {
    stations = stations_of(layout, piece)
    reach = reach_of(layout.weave.braids[piece.span].count)
    shadows.push(cover.shadow(layout, stations, reach))
    for station in stations { cover.add(station, reach) }
  }

  shadows
}

fn stations_of(layout: Layout, piece: Piece) -> List<Station> {
  (spine, knots) = (layout.spines[piece.span], layout.knots[piece.span])
  (from, to) = (knots[piece.rows.from.to_int_clamped()], knots[piece.rows.to.to_int_clamped()])
  parts = ((to - from) * spine.length() / spacing).ceil()
  List.filled_by(parts.to_int_clamped() + 1, part => {
    share = from + (to - from) * F64(part) / parts
    index = (share * F64(spine.steps())).to_int_clamped()
    Station { pose: spine.pose_at(share), spot: Spot { span: piece.span, index } }
  })
}

fn Cover.add(edit self, station: Station, reach: F64) {
  (left, right) = (station.pose.beside(-reach), station.pose.beside(reach))
  parts = max((2.0 * reach / spacing).ceil().to_int_clamped(), 1)
  for part in 0..=parts {
    @cells[cell_of(left.mix(right, F64(part) / F64(parts)))] = station.spot
  }
}

fn Cover.shadow(self, layout: Layout, stations: [Station], reach: F64) -> List<Strip> {
  sides = [-1.0, 1.0].filter(side => stations.any(it => @is_under(layout, it, side * reach)))
  var strips = List<Strip>()
  for depth, darkness in darknesses {
    // A thin braid is easy to tell from a wide one, and a long shadow would hide too much.
    if F64(depth - 1) * spacing > reach { break }
    offset = reach + spacing * F64(depth + 1)
    path = sides.map(side => @path_over(layout, stations, side * offset)).join("")
    if not path.is_empty() { strips.push(Strip { path, darkness }) }
  }

  strips
}

// The parts of a line beside a braid that have another braid under them.
fn Cover.path_over(self, layout: Layout, stations: [Station], offset: F64) -> Text {
  is_over = stations.map(station => @is_under(layout, station, offset))
  var path = "", run = List<Point>()
  for at, station in stations {
    is_near = is_over[max(at - 1, 0)..min(at + 2, stations.size)].has(true)
    if is_near { run.push(station.pose.beside(offset)) }
    if not run.is_empty() and (not is_near or at == stations.size - 1) {
      path.add(polyline(run))
      run.clear()
    }
  }

  path
}

fn Cover.is_under(self, layout: Layout, station: Station, offset: F64) -> Bool {
  below = @cells.get(cell_of(station.pose.beside(offset))) else return false
  not are_close_along(layout, below, station.spot)
}

fn cell_of(point: Point) -> (Int, Int) {
  ((point.x / cell_size).floor().to_int_clamped(), (point.y / cell_size).floor().to_int_clamped())
}

fn are_close_along(layout: Layout, one: Spot, other: Spot) -> Bool {
  if one.span > other.span { return are_close_along(layout, other, one) }
  if one.span == other.span { return (one.index - other.index).abs() < shortest_crossing }
  layout.doodle.endings()[one.span].leads_to(other.span)
    and layout.spines[one.span].steps() - one.index + other.index < shortest_crossing
}
