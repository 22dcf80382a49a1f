// A label on each span, with its count of strands and the name of its plait.
import ../doodle/layout { Layout }
import ../geometry/curve { coordinates }
import ../rules/plait { plait_for }

// Spans that are shorter than these have no room for a number, or for a name.
const room_for_count = 30.0
const room_for_name = 130.0

pub view Counts(layout: Layout) {
  <g class="counts">
    for span, spine in layout.spines key span {
      if spine.length() < room_for_count { continue }
      count = layout.weave.braids[span].count
      <g transform="translate({coordinates(spine.pose_at(0.5).at)})">
        <circle r="14"/>
        <text class="count" y="5.5">{count}</text>
        if count > 1 and spine.length() >= room_for_name {
          <text
            class="plait"
            transform="rotate({upright(spine.pose_at(0.5).angle)})"
            y={layout.half_width(span) + 26.0}
          >
            {plait_for(count).title}
          </text>
        }
      </g>
    }
  </g>
}

// The slope of a line in degrees, turned round if text along it would be upside down.
fn upright(angle: F64) -> F64 { (angle.to_degrees() + 90.0).floor_mod(180.0) - 90.0 }
