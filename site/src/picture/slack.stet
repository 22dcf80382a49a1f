// A braid that's being dragged goes slack. Its strands lie side by side, and only change places at
// its far end. They keep the order that they had at both ends, so no color changes under the
// pointer, as it would if the braid were plaited again at each move.
import ../doodle/lanes { lane_width }
import ../doodle/layout { Layout }
import ../geometry/curve { polyline }
import ../geometry/line { Line, step }
import ../rules/leash { Leash }

// The strands change places over this length, and fan out of the hand over this.
const sorting_length = 120.0
const fanning_length = 55.0

pub data Strand { leash: Leash, path: Text }

// The strands of one of a layout's spans, laid along another spine.
pub fn slack_strands(layout: Layout, span: Int, spine: Line) -> List<Strand> {
  braid = layout.weave.braids[span]
  braid.first().map(leash => {
    lanes = braid.lanes_of(leash) else panic("the leash is in this braid")
    (first, last) = (F64(lanes[0]), F64(lanes[braid.rows()]))
    points = List.filled_by(spine.poses.size, index => {
      along = F64(index) * step
      unsorted = eased((spine.length() - along) / min(sorting_length, spine.length()))
      opened = if span == 0 { 0.15 + 0.85 * eased(along / fanning_length) } else { 1.0 }
      from_middle = last + (first - last) * unsorted - F64(braid.count - 1) / 2.0
      spine.poses[index].beside(from_middle * lane_width * opened)
    })

    Strand { leash, path: polyline(points) }
  })
}

fn eased(share: F64) -> F64 {
  if share >= 1.0 { 1.0 } else { share * share * (3.0 - 2.0 * share) }
}
