// The shapes that a drag in Reshape asks for. Each is none if a line can't bend enough.
import math { pi }

import ../geometry/curls { adds_a_curl }
import ../geometry/line { Line, step }
import ../geometry/point { Point, Pose }
import ../geometry/steering { turn_radius, walk }
import ../geometry/wire { Give }
import ../rules/leash { Leash }
import ./doodle { Doodle }
import ./draft { Spot }
import ./handles { Handle }
import ./layout { Layout }
import ./nudges { Nudge, collars_of, nudged, settled_nudges }
import ./spacing { walked_clear }
import ./turns { least_radius }

// A leash that can't be pulled to its dog is laid afresh from at most this many steps back.
const most_relaid = 80

// What's held may be seen this far from where it should be.
const most_slip = 2.0

fn give_of(doodle: Doodle, span: Int) -> Give {
  Give { radius: least_radius, end_can_swivel: doodle.endings()[span] is :dog(_) }
}

// A line is nudged aside near its ends, and by less once it's longer, so a second try allows for
// that.
pub fn with_bend(layout: Layout, spot: Spot, offset: Point) -> Doodle? {
  (doodle, line) = (layout.doodle, layout.doodle.lines[spot.span])
  (give, seats) = (give_of(doodle, spot.span), collars_of(doodle))
  var bent = doodle.with_line(spot.span, try wire.bent(line, spot.index, offset, give))
  index = bent.lines[spot.span].nearest(line.poses[spot.index].at + offset)
  seen = Layout.of(held_still(bent, doodle, seats)).spines[spot.span].poses[index].at
  old_nudge = layout.spines[spot.span].poses[spot.index].at - line.poses[spot.index].at
  slip = seen - bent.lines[spot.span].poses[index].at - old_nudge
  if slip.length() > most_slip {
    bent = doodle.with_line(spot.span, try wire.bent(line, spot.index, offset - slip, give))
  }

  settled(bent, doodle, seats)
}

// The dog's leash is kept as far as a spot, and pulled from there to the dog's new place.
pub fn with_dog_moved(doodle: Doodle, leash: Leash, kept: Spot, offset: Point) -> Doodle? {
  line = doodle.lines[kept.span]
  (part, goal) = (line.part(0, kept.index), line.end().at + offset)
  var moved = wire.with_end(part, Pose { ..part.end(), at: goal }, give_of(doodle, kept.span))
  if moved.map(it => adds_a_curl(line, it)) != false and relaid(part, goal) is some(walked) {
    moved = walked
  }

  var seats = collars_of(doodle)
  seats[leash] = seats[leash] + offset
  landed = settled(doodle.with_line(kept.span, try moved), doodle, seats)
  clear = walked_clear(landed, [leash])
  if clear == landed { return landed }

  // Walking on changes the nudges again, and making up for that may leave it a step short.
  seats[leash] = collars_of(clear)[leash]
  walked_clear(held_still(clear, landed, seats), [leash])
}

// A wire can't be pulled straight past its own fork, but a walker can go round. That isn't done for
// a dog that's straight behind its fork, which has only been dragged back too far.
fn relaid(line: Line, goal: Point) -> Line? {
  fork = line.start()
  if fork.bearing_of(goal).abs() > pi / 2.0 and fork.sideways_to(goal).abs() < turn_radius {
    return none
  }

  for exit in reverse max(line.steps() - most_relaid, 0)..=line.steps() {
    rest = walk(line.poses[exit], [goal])
    if rest.end().at.distance_to(goal) > step { continue }
    whole = Line { poses: line.poses[..exit].list() + rest.poses }
    if not adds_a_curl(line, whole) { return whole }
  }

  none
}

// As with a bend, the second try allows for the change in the nudges.
pub fn with_handle_moved(layout: Layout, handle: Handle, offset: Point) -> Doodle? {
  (doodle, place) = (layout.doodle, handle.place(layout))
  twist = twist_for(doodle, handle, offset)
  var moved = try with_junctions_moved(doodle, handle, Move { pivot: place, offset, twist })
  slip = handle.place(Layout.of(moved)) - (place + offset)
  if slip.length() > most_slip {
    moved =
      try with_junctions_moved(doodle, handle, Move { pivot: place, offset: offset - slip, twist })
  }

  settled(moved, doodle, collars_of(doodle))
}

// A turn about a point, and then a shift.
data Move { pivot: Point, offset: Point, twist: F64 }

fn Move.applied(self, pose: Pose) -> Pose {
  arm = pose.at - @pivot
  turned = Point.toward(arm.angle() + @twist) * arm.length()
  Pose { at: @pivot + @offset + turned, angle: pose.angle + @twist }
}

fn with_junctions_moved(doodle: Doodle, handle: Handle, move: Move) -> Doodle? {
  var lines = copy doodle.lines
  for span, line in doodle.lines {
    lines[span] = match (handle.has_start_of(doodle, span), handle.has_end_of(doodle, span)) {
      (true, true) => Line { poses: line.poses.map(pose => move.applied(pose)) }
      (true, false) => try wire.with_start(line, move.applied(line.start()), give_of(doodle, span))
      (false, true) => try wire.with_end(line, move.applied(line.end()), give_of(doodle, span))
      (false, false) => continue
    }
  }

  doodle.with_lines(lines)
}

// A junction turns as its stretches swing round their far ends. One that's short, straight and wide
// has the most say, since it has the least room to bend in.
fn twist_for(doodle: Doodle, handle: Handle, offset: Point) -> F64 {
  var total = 0.0, total_stiffness = 0.0
  for span, line in doodle.lines {
    is_start = handle.has_start_of(doodle, span)
    if is_start == handle.has_end_of(doodle, span) { continue }
    chord = line.end().at - line.start().at
    swung = if is_start { chord - offset } else { chord + offset }
    slack = max(line.length() - chord.length(), 0.0)
    stiffness = (F64(doodle.shares.counts[span]) / (swung.length() + slack + turn_radius)).powi(2)
    straightness = chord.length() / line.length()

    // By the sine, a junction that's dragged straight past a far end doesn't spin round.
    total += stiffness * straightness * (swung.angle() - chord.angle()).sin()
    total_stiffness += stiffness
  }

  total / total_stiffness
}

// A dog on a short leash is nudged along with it. This puts each dog whose leash has changed where
// it's meant to be seen, and leaves all else where it was.
fn settled(doodle: Doodle, before: Doodle, seats: Map<Leash, Point>) -> Doodle {
  collars = collars_of(doodle)
  var lines = copy doodle.lines
  for span, ending in doodle.endings() {
    :dog(leash) = ending else continue
    (end, slip) = (lines[span].end(), collars[leash] - seats[leash])
    if lines[span] == before.lines[span] or slip.length() < 0.5 { continue }
    if wire.with_end(lines[span], Pose { ..end, at: end.at - slip }, give_of(doodle, span))
        is some(line) {
      lines[span] = line
    }
  }

  held_still(doodle.with_lines(lines), before, seats)
}

// A line that changes length changes the nudges all round it. This shifts the lines to make up for
// that, so each junction that hasn't been moved is still seen where it was, and each dog at its
// seat.
fn held_still(doodle: Doodle, before: Doodle, seats: Map<Leash, Point>) -> Doodle {
  (nudges, old_nudges) = (settled_nudges(doodle), settled_nudges(before))
  var shifts = List.filled(doodle.lines.size, Nudge {})
  for span, ending in doodle.endings() {
    end = doodle.lines[span].end()
    wanted = match ending {
      :dog(leash) => seats[leash] - end.at
      _ if end == before.lines[span].end() => old_nudges[span].end
      else => continue
    }

    shift = wanted - nudges[span].end
    if shift.length() < 0.25 { continue }

    // The ends that meet at a junction have to get exactly the same shift.
    shifts[span].end = shift
    for other, other_ending in doodle.endings() {
      if ending.leads_to(other) { shifts[other].start = shift }
      if ending is :join(into, _) and other_ending.leads_to(into) { shifts[other].end = shift }
    }
  }

  doodle.with_lines(List.filled_by(shifts.size, span => shifted(doodle.lines[span], shifts[span])))
}

fn shifted(line: Line, shift: Nudge) -> Line {
  if shift == Nudge {} { return line }
  var poses = nudged(line, shift).poses
  for end in [0, line.steps()] { poses[end] = Pose { ..line.poses[end], at: poses[end].at } }
  Line { poses }
}
