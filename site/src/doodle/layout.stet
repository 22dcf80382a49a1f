// Where a doodle's braids lie. As they're drawn, all three lines of a junction meet at one point.
// But the two arms have to lie side by side there, to make up the width of the stem, so each line
// is nudged aside near its ends.
import ../geometry/line { Line, step }
import ../geometry/point { Point, Pose }
import ../rules/braid { rows_to_cross }
import ../rules/leash { Leash }
import ../rules/weave { Weave, weave }
import ./doodle { Doodle }
import ./rows { row_ends }

// The distance between neighboring strands at a junction.
pub const lane_width = 8.8

// Strands pull closer together where they're plaited.
pub const plaited_lane_width = 7.9

// How far along a line a nudge is felt.
const nudge_reach = 240.0

// A span that's any fewer steps long than this never has a plaited row.
const shortest_plait = 5

// A spine is the middle of a span's braid. Its knots are where its rows begin and end, as shares
// of the way along it.
pub type Layout {
  pub readonly doodle: Doodle,
  pub readonly weave: Weave,
  pub readonly spines: List<Line>,
  pub readonly knots: List<List<F64>>,
}
  // The weave is this doodle's own, so what's proved of a weave is true of the one that's drawn.
  claim @weave.network == @doodle.shares.network and @spines.size == @weave.braids.size
  claim every span, braid in @weave.braids { braid.count == @doodle.shares.counts[span] }
  // A join that has the room gets the rows in which its sides cross (`sides_cross` in braid.stet).
  claim every left, ending in @doodle.endings() {
    if ending is :join(into, :left)
        and @doodle.braids_tight_joins
        and @doodle.lines[into].steps() >= shortest_plait {
      @weave.braids[into].rows() >= rows_to_cross(@weave.braids[left].count)
    }
  }

pub fn Layout.of(doodle: Doodle) -> Layout {
  claim identical(result.doodle, doodle)

  nudges = settled_nudges(doodle)
  spines = List<Line>.filled_by(nudges.size, span => nudged(doodle.lines[span], nudges[span]))
  knots = List<List<F64>>.filled_by(spines.size, span => {
    reach = reach_of(doodle.shares.counts[span])
    row_ends(spines[span], reach, loose_rows(span) + rows_owed(doodle, span))
  })

  plaited_rows = List.filled_by(knots.size, span => Size(knots[span].size - 1 - loose_rows(span)))
  Layout { doodle, weave: weave(doodle.shares, plaited_rows), spines, knots }
}

// How far a plait's outermost strands are from its spine.
pub fn reach_of(strands: Int) -> F64 { F64(strands - 1) * plaited_lane_width / 2.0 }

// Strands lie unplaited for a row at each end of a span, and for longer as they fan out of the
// hand.
pub fn loose_rows_before(span: Int) -> Int {
  if span == 0 { 5 } else { 1 }
}

fn loose_rows(span: Int) -> Int { loose_rows_before(span) + 1 }

// A wide braid has few rows in a tight turn, but after a join it needs enough for the sides to
// cross.
fn rows_owed(doodle: Doodle, span: Int) -> Size {
  left = doodle.left_of_join(span) else return 0
  has_room = doodle.lines[span].steps() >= shortest_plait
  if has_room and doodle.braids_tight_joins { rows_to_cross(doodle.shares.counts[left]) } else { 0 }
}

pub fn Layout.half_width(self, span: Int) -> F64 {
  F64(@weave.braids[span].count) * lane_width / 2.0
}

// Where a dog's collar is.
pub fn Layout.place_of(self, leash: Leash) -> Point? {
  @spines[try @doodle.span_of(leash)].end().at
}

// Where the collars would be, without the work of laying out the braids.
pub fn collars_of(doodle: Doodle) -> Map<Leash, Point> {
  nudges = settled_nudges(doodle)
  var collars = Map<Leash, Point>()
  for span, ending in doodle.endings() {
    if ending is :dog(leash) {
      collars[leash] = doodle.lines[span].end().at + nudges[span].end
    }
  }

  collars
}

// A line that changes length changes the nudges all round it. This shifts the lines to make up for
// that, so each junction that hasn't been moved is still seen where it was, and each dog at its
// seat.
pub fn held_still(doodle: Doodle, before: Doodle, seats: Map<Leash, Point>) -> Doodle {
  (nudges, old_nudges) = (settled_nudges(doodle), settled_nudges(before))
  var shifts = List.filled(doodle.lines.size, Nudge {})
  for span, ending in doodle.endings() {
    end = doodle.lines[span].end()
    wanted = match ending {
      :dog(leash) => seats[leash] - end.at
      _ if end == before.lines[span].end() => old_nudges[span].end
      else => continue
    }

    shift = wanted - nudges[span].end
    if shift.length() < 0.25 { continue }

    // The ends that meet at a junction have to get exactly the same shift.
    shifts[span].end = shift
    for other, other_ending in doodle.endings() {
      if ending.leads_to(other) { shifts[other].start = shift }
      if ending is :join(into, _) and other_ending.leads_to(into) { shifts[other].end = shift }
    }
  }

  doodle.with_lines(List.filled_by(shifts.size, span => shifted(doodle.lines[span], shifts[span])))
}

fn shifted(line: Line, shift: Nudge) -> Line {
  if shift == Nudge {} { return line }
  var poses = nudged(line, shift).poses
  for end in [0, line.steps()] { poses[end] = Pose { ..line.poses[end], at: poses[end].at } }
  Line { poses }
}

// A dog that's lower on the page is nearer, so it's in front.
pub fn Layout.dogs_back_to_front(self) -> List<Leash> {
  @doodle.dogs().sorted_by(leash => @place_of(leash)?.y else 0.0)
}

// How far a line's start and its end are moved.
data Nudge { start: Point = Point {}, end: Point = Point {} }

// One of the three span ends that meet at a junction, and its offset from the junction's middle.
data Port { span: Int, is_start: Bool, offset: Point }

fn junctions(doodle: Doodle) -> List<List<Port>> {
  var found = List<List<Port>>()
  for span, ending in doodle.endings() {
    pose = doodle.lines[span].end()
    match ending {
      :fork(left, right) => found.push(ports(doodle, pose, span, left, right, is_fork: true))
      :join(into, :left) => {
        right = doodle.endings().find(:join(into, :right)) else panic("a join has two sides")
        found.push(ports(doodle, pose, into, span, right, is_fork: false))
      }
      else => {}
    }
  }

  found
}

fn ports(
  doodle: Doodle,
  pose: Pose,
  stem: Int,
  left: Int,
  right: Int,
  is_fork: Bool = true,
) -> List<Port> {
  half_lane = pose.beside(lane_width / 2.0) - pose.at
  [
    Port { span: stem, is_start: not is_fork, offset: Point {} },
    Port { span: left, is_start: is_fork, offset: half_lane * -F64(doodle.shares.counts[right]) },
    Port { span: right, is_start: is_fork, offset: half_lane * F64(doodle.shares.counts[left]) },
  ]
}

// A short span can't bend much, so junctions that are close have to move together. Each in turn
// goes where it strains its spans least, until they've all settled.
fn settled_nudges(doodle: Doodle) -> List<Nudge> {
  claim result.size == doodle.lines.size

  all_ports = junctions(doodle)
  var nudges = List.filled(doodle.lines.size, Nudge {})
  for _ in 0..200 {
    for junction in all_ports {
      middle = easiest_nudge(doodle, junction, nudges)
      for port in junction {
        edit nudge = nudges[port.span]
        if port.is_start {
          nudge.start = middle + port.offset
        } else {
          nudge.end = middle + port.offset
        }

        // A dog on a short leash is pulled along.
        if doodle.endings()[port.span] is :dog(_) {
          nudge.end = nudge.start * (1.0 - min(doodle.lines[port.span].length() / nudge_reach, 1.0))
        }
      }
    }
  }

  nudges
}

fn easiest_nudge(doodle: Doodle, junction: [Port], nudges: [Nudge]) -> Point {
  var pull = Point {}, total_stiffness = 0.0
  for port in junction {
    reach = min(doodle.lines[port.span].length(), nudge_reach)
    far_end = if port.is_start { nudges[port.span].end } else { nudges[port.span].start }
    relaxed = if reach < nudge_reach { far_end } else { Point {} }
    stiffness = F64(doodle.shares.counts[port.span]) / (reach * reach)
    pull = pull + (relaxed - port.offset) * stiffness
    total_stiffness += stiffness
  }

  pull / total_stiffness
}

fn nudged(line: Line, nudge: Nudge) -> Line {
  reach = min(line.length(), nudge_reach)
  poses = List.filled_by(line.poses.size, index => {
    pose = line.poses[index]
    (from_start, from_end) = (F64(index) * step / reach, F64(line.steps() - index) * step / reach)
    drift = (nudge.start * fade_slope(from_start) - nudge.end * fade_slope(from_end)) / reach
    Pose {
      at: pose.at + nudge.start * fade(from_start) + nudge.end * fade(from_end),
      angle: (Point.toward(pose.angle) + drift).angle(),
    }
  })

  Line { poses }
}

// Falls from 1 to 0, and is level at both ends, so a nudge never turns a line at a junction.
fn fade(share: F64) -> F64 {
  if share >= 1.0 { 0.0 } else { 1.0 - share * share * (3.0 - 2.0 * share) }
}

fn fade_slope(share: F64) -> F64 {
  if share >= 1.0 { 0.0 } else { -6.0 * share * (1.0 - share) }
}
