// A cord is one leash's way through one span, as a curve on the page.
import ../doodle/lanes { lane_width, plaited_lane_width }
import ../doodle/layout { Layout, loose_rows_before }
import ../geometry/curve { Curve }
import ../geometry/point { Point }
import ../rules/leash { Leash }
import ../rules/plait { Level, level }

// Strands have pulled together by this far from either end of their span.
const tightening_length = 56.0

// The curve has a knot between each row and the next, and there's a level for each row.
pub data Cord { leash: Leash, curve: Curve, levels: List<Level> }

// A part of a cord, between two places on its curve. It needn't be of whole rows.
pub data Section { from: F64, to: F64 }

pub fn cords_of(layout: Layout, span: Int) -> List<Cord> {
  layout.weave.braids[span].first().map(leash => cord_of(layout, span, leash))
}

fn cord_of(layout: Layout, span: Int, leash: Leash) -> Cord {
  (braid, spine, loose) = (layout.weave.braids[span], layout.spines[span], loose_rows_before(span))
  lanes = braid.lanes_of(leash) else panic("the leash is in this braid")
  rows = loose + braid.rows() + 1
  knots = List<Point>.filled_by(rows + 1, knot => {
    from_middle = F64(lanes[(knot - loose).clamp(0, braid.rows())]) - F64(braid.count - 1) / 2.0
    spine.pose_at(layout.knots[span][knot])
      .beside(from_middle * lane_width_at(layout, span, knot, rows))
  })

  levels = List<Level>.filled_by(rows, row => {
    if loose <= row < rows - 1 {
      level(braid.count, row - loose, lanes[row - loose])
    } else {
      :alone
    }
  })

  Cord { leash, curve: Curve.through(knots, spine.start().angle, spine.end().angle), levels }
}

fn lane_width_at(layout: Layout, span: Int, knot: Int, rows: Int) -> F64 {
  loose = loose_rows_before(span)
  if span == 0 and knot < loose {
    opened = F64(knot) / F64(loose)
    return 1.4 + (plaited_lane_width - 1.4) * opened * (1.5 - 0.5 * opened * opened)
  }

  // The change is gradual, or the strands would ripple between junctions that are close.
  var tightness = min(F64(min(knot, rows - knot)) / 4.0, 1.0)

  // A wide braid's rows are long in a tight turn, and there's no room there for loose strands.
  if layout.doodle.plaiting.closes_up_by_distance {
    share = min(layout.knots[span][knot], 1.0 - layout.knots[span][knot])
    tightness = (share * layout.spines[span].length() / tightening_length).clamp(tightness, 1.0)
  }

  lane_width + (plaited_lane_width - lane_width) * tightness * tightness
}

pub fn Cord.rows(self) -> Int { @levels.size }

// The sections where the cord is on top of its neighbors. It's still touching the last one that it
// crossed for half of a row that it spends alone.
pub fn Cord.raised(self) -> List<Section> {
  var sections = List<Section>(), from = 0.0
  for row, here in @levels {
    if here != :over { continue }
    (before, after) = (@levels[row - 1], @levels[row + 1])
    if before != :over {
      from = F64(row) - if before == :alone { 0.5 } else { 0.0 }
    }

    if after != :over {
      sections.push(Section { from, to: F64(row) + if after == :alone { 1.5 } else { 1.0 } })
    }
  }

  sections
}

// One SVG path for a leash, all the way from the hand to its dog.
pub fn whole_leash(layout: Layout, leash: Leash) -> Text {
  parts = layout.weave.route_of(leash).map(span => {
    curve = cord_of(layout, span, leash).curve
    curve.path(0.0, curve.end_place())
  })

  // Each part begins with a move, and all but the first of those become lines of no length.
  "M" + parts.map(part => Text(part.strip_prefix("M") else part)).join("L")
}
