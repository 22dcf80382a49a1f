// As they're drawn, all three lines of a junction meet at one point. But the two arms have to lie
// side by side there, to make up the width of the stem, so each line is nudged aside near its ends.
import ../geometry/line { Line, step }
import ../geometry/point { Point, Pose }
import ../rules/leash { Leash }
import ./doodle { Doodle }
import ./lanes { lane_width }

// How far along a line a nudge is felt.
const nudge_reach = 240.0

// How far a line's start and its end are moved.
pub data Nudge { start: Point = Point {}, end: Point = Point {} }

// One of the three span ends that meet at a junction, and its offset from the junction's middle.
data Port { span: Int, is_start: Bool, offset: Point }

// Where the collars would be, without the work of laying out the braids.
pub fn collars_of(doodle: Doodle) -> Map<Leash, Point> {
  nudges = settled_nudges(doodle)
  var collars = Map<Leash, Point>()
  for span, ending in doodle.endings() {
    if ending is :dog(leash) {
      collars[leash] = doodle.lines[span].end().at + nudges[span].end
    }
  }

  collars
}

// A short span can't bend much, so junctions that are close have to move together. Each in turn
// goes where it strains its spans least, until they've all settled.
pub fn settled_nudges(doodle: Doodle) -> List<Nudge> {
  claim result.size == doodle.lines.size

  all_ports = junctions(doodle)
  var nudges = List.filled(doodle.lines.size, Nudge {})
  for _ in 0..200 {
    for junction in all_ports {
      middle = easiest_nudge(doodle, junction, nudges)
      for port in junction {
        edit nudge = nudges[port.span]
        if port.is_start {
          nudge.start = middle + port.offset
        } else {
          nudge.end = middle + port.offset
        }

        // A dog on a short leash is pulled along.
        if doodle.endings()[port.span] is :dog(_) {
          nudge.end = nudge.start * (1.0 - min(doodle.lines[port.span].length() / nudge_reach, 1.0))
        }
      }
    }
  }

  nudges
}

fn easiest_nudge(doodle: Doodle, junction: [Port], nudges: [Nudge]) -> Point {
  var pull = Point {}, total_stiffness = 0.0
  for port in junction {
    reach = min(doodle.lines[port.span].length(), nudge_reach)
    far_end = if port.is_start { nudges[port.span].end } else { nudges[port.span].start }
    relaxed = if reach < nudge_reach { far_end } else { Point {} }
    stiffness = F64(doodle.shares.counts[port.span]) / (reach * reach)
    pull = pull + (relaxed - port.offset) * stiffness
    total_stiffness += stiffness
  }

  pull / total_stiffness
}

fn junctions(doodle: Doodle) -> List<List<Port>> {
  var found = List<List<Port>>()
  for span, ending in doodle.endings() {
    pose = doodle.lines[span].end()
    match ending {
      :fork(left, right) => found.push(ports(doodle, pose, span, left, right, is_fork: true))
      :join(into, :left) => {
        right = doodle.endings().find(:join(into, :right)) else panic("a join has two sides")
        found.push(ports(doodle, pose, into, span, right, is_fork: false))
      }
      else => {}
    }
  }

  found
}

fn ports(
  doodle: Doodle,
  pose: Pose,
  stem: Int,
  left: Int,
  right: Int,
  is_fork: Bool = true,
) -> List<Port> {
  half_lane = pose.beside(lane_width / 2.0) - pose.at
  [
    Port { span: stem, is_start: not is_fork, offset: Point {} },
    Port { span: left, is_start: is_fork, offset: half_lane * -F64(doodle.shares.counts[right]) },
    Port { span: right, is_start: is_fork, offset: half_lane * F64(doodle.shares.counts[left]) },
  ]
}

pub fn nudged(line: Line, nudge: Nudge) -> Line {
  reach = min(line.length(), nudge_reach)
  poses = List.filled_by(line.poses.size, index => {
    pose = line.poses[index]
    (from_start, from_end) = (F64(index) * step / reach, F64(line.steps() - index) * step / reach)
    drift = (nudge.start * fade_slope(from_start) - nudge.end * fade_slope(from_end)) / reach
    Pose {
      at: pose.at + nudge.start * fade(from_start) + nudge.end * fade(from_end),
      angle: (Point.toward(pose.angle) + drift).angle(),
    }
  })

  Line { poses }
}

// Falls from 1 to 0, and is level at both ends, so a nudge never turns a line at a junction.
fn fade(share: F64) -> F64 {
  if share >= 1.0 { 0.0 } else { 1.0 - share * share * (3.0 - 2.0 * share) }
}

fn fade_slope(share: F64) -> F64 {
  if share >= 1.0 { 0.0 } else { -6.0 * share * (1.0 - share) }
}
