// A braid is painted in short patches. So where it passes over another braid or over itself, the
// later patch covers the earlier one whole, and the two never seem to mingle.
import ../doodle/layout { Layout }
import ../rules/leash { Leash }
import ./cord { Cord, Stretch, cords_of }
import ./overpass { Strip, shadows_of }
import ./seams { Piece, painting_order }

// A patch ends with the row that makes it this long, so it can't curl round and meet itself.
const patch_length = 95.0

// A strand's color runs this much further than its outline, or a hairline would show at each seam.
const overlap = 0.07

// The SVG paths for some of one leash.
pub data Paths { leash: Leash, outline: Text, color: Text }

// Every strand is painted in `lower`, and then again in `upper` wherever it's on top.
pub data Patch {
  span: Int,
  distance_from_hand: F64,
  silhouette: Text,
  shadow: List<Strip>,
  lower: List<Paths>,
  upper: List<Paths>,
}

// The patches, in the order that they're painted.
pub fn patches_of(layout: Layout) -> List<Patch> {
  cords = List.filled_by(layout.spines.size, span => cords_of(layout, span))
  distances = distances_from_hand(layout)
  pieces = pieces_of(layout, cords)
  shadows = shadows_of(layout, pieces)
  var patches = List<Patch>(), begun = Set<(Int, Int)>()
  for number, piece in pieces {
    Piece { span, rows } = piece
    end = cords[span][0].curve.end_place()
    upper = Stretch {
      from: if rows.from == 0.0 { 0.0 } else { rows.from - overhang(edit begun, span, rows.from) },
      to: if rows.to == end { end } else { rows.to + overhang(edit begun, span, rows.to) },
    }

    patches.push(patch_of(layout, piece, upper, cords[span], distances[span], shadows[number]))
  }

  patches
}

// Of the two patches at a seam, the later paints the upper layer for a row on each side, so that
// its lower layer can't cut into that.
fn overhang(edit begun: Set<(Int, Int)>, span: Int, place: F64) -> F64 {
  seam = (span, place.to_int_clamped())
  if begun.has(seam) { return 1.0 }
  begun.add(seam)
  -1.0
}

// The rows that each patch paints, in the same order.
pub fn pieces_of(layout: Layout, cords: [List<Cord>]) -> List<Piece> {
  var pieces = List<Piece>()
  for span, knots in layout.knots {
    var first = 0
    for last in 1..knots.size {
      length = (knots[last] - knots[first]) * layout.spines[span].length()
      if length < patch_length and last < knots.size - 1 { continue }
      pieces.push(Piece { span, rows: Stretch { from: F64(first), to: F64(last) } })
      first = last
    }
  }

  painting_order(layout.doodle.endings(), cords, pieces).map(number => pieces[number])
}

// How far the start of each span is from the hand, by the longest way.
pub fn distances_from_hand(layout: Layout) -> List<F64> {
  var distances = List.filled(layout.spines.size, 0.0)
  for span, ending in layout.doodle.endings() {
    for next in span + 1..distances.size {
      if ending.leads_to(next) {
        distances[next] = max(distances[next], distances[span] + layout.spines[span].length())
      }
    }
  }

  distances
}

fn patch_of(
  layout: Layout,
  piece: Piece,
  upper: Stretch,
  cords: [Cord],
  span_distance: F64,
  shadow: [Strip],
) -> Patch {
  Piece { span, rows: part } = piece
  spine = layout.spines[span]
  start = layout.knots[span][part.from.to_int_clamped()]
  lower = cords.map(cord => paths_of(cord, [part]))
  Patch {
    span,
    distance_from_hand: span_distance + spine.length() * start,
    silhouette: lower.map(paths => paths.outline).join(""),
    shadow,
    lower,
    upper: cords.filter_map(cord => upper_paths(cord, upper)),
  }
}

fn upper_paths(cord: Cord, part: Stretch) -> Paths? {
  stretches = cord.raised().filter_map(raised => {
    both = Stretch { from: max(raised.from, part.from), to: min(raised.to, part.to) }
    if both.from < both.to { some(both) } else { none }
  })

  if stretches.is_empty() { return none }
  paths_of(cord, stretches)
}

fn paths_of(cord: Cord, stretches: [Stretch]) -> Paths {
  Paths {
    leash: cord.leash,
    outline: stretches.map(it => cord.curve.path(it.from, it.to)).join(""),
    color: stretches.map(it => cord.curve.path(it.from - overlap, it.to + overlap)).join(""),
  }
}
