// Makes the link for a stroke from braid to braid, which the page calls a loop. There may be no
// room or no leash for it just where it was drawn, so this searches, in this order:
//
// 1. `linked` tries each pair of braids that the stroke's ends could mean, likeliest first, and
//    passes over any pair that has no leash to spare.
// 2. For one pair, `placed` tries each place on the fork's shortlist with each on the join's. The
//    first two that can be linked end the search.
//
// That link is then bettered, if it can be:
//
// 3. `eased` slides its junctions apart, where that gives it a better bend.
// 4. If it comes in from the wrong side, `from_own_side` looks for a join that mends that.
import ../doodle/doodle { Doodle, Refusal }
import ../doodle/draft { Anchor, Spot }
import ../doodle/layout { Layout }
import ../doodle/room { clearance }
import ../geometry/curls { loops_in }
import ../geometry/line { Line }
import ../geometry/point { Point }
import ../geometry/steering { neglect, walk, walk_to }
import ../geometry/trail
import ../rules/network { Side }
import ./anchoring {
  StrokeEnd, departures, fork_for, goes_backward, join_for, shortest_stroke, side_of, side_of_entry,
}
import ./places { has_room, shortlist, slid, spots_near, widths }

// A fork and a join that are fewer steps apart than this may only be a wobble of the pen.
const widest_wobble = 12

// How many steps earlier a fork may be slid, and how many later its join. A hairpin overshoots, so
// for that it's only the join that moves.
const slides = [(0, 0), (5, 5), (10, 10), (0, 16)]

// To come in from its own side, a link may cut this much off the last bend of its stroke.
const most_cut_off = 79.0
const last_bend_steps = 80

// If no pair of braids will do, the refusal is that of the last one that had a leash to spare.
pub fn linked(layout: Layout, start: Spot, points: [Point], end: Spot) -> Doodle {
  (exits, entries) = (departures(layout, start, points), departures(layout, end, points.reversed()))
  var refusal = Refusal.none_to_spare
  for exit in exits {
    for entry in entries {
      course = Course.of(layout, exit, points, entry)

      // A stroke that's most likely a wobble isn't made into a loop on some other braid.
      if course.is_a_wobble and exit == exits[0] and entry == entries[0] { fail Refusal.too_short }
      if not layout.doodle.can_link(course.fork.span, course.join.span) { continue }
      if not course.is_a_wobble and placed(layout, course) is some(link) {
        return layout.doodle.with_link(link.from, link.line, link.to)
      }

      refusal = if course.is_a_wobble { :too_short } else { :no_room }
    }
  }

  fail refusal
}

// What a stroke asks for between two braids. The link should leave at the fork, head for the first
// point, follow the way, and come from the last point to the join, on the given side of its braid.
data Course {
  fork: Spot,
  first_point: Point,
  way: List<Point>,
  last_point: Point,
  join: Spot,
  side: Side,
  is_a_wobble: Bool,
}

fn Course.of(layout: Layout, exit: StrokeEnd, points: [Point], entry: StrokeEnd) -> Course {
  // Strands only run away from the hand, so a stroke that goes against them is turned round.
  backward = points.reversed()
  if goes_backward(layout, exit, entry) { return Course.of(layout, entry, backward, exit) }

  (fork, join) = (fork_for(layout, exit, points), join_for(layout, entry, backward))
  way = points[fork.skipped..max(points.size - join.skipped, fork.skipped)]
  Course {
    fork: fork.spot,
    first_point: points[fork.skipped],
    way,
    last_point: backward[join.skipped],
    join: join.spot,
    side: side_of_entry(layout, entry, backward),
    is_a_wobble: not are_apart(fork.spot, join.spot, steps: widest_wobble)
      and trail.length(way) < shortest_stroke,
  }
}

fn placed(layout: Layout, course: Course) -> Link? {
  joins = shortlist(layout, :join, course.join, course.last_point)
  for fork in shortlist(layout, :fork, course.fork, course.first_point) {
    for join in joins {
      if not layout.doodle.can_link(fork.span, join.span) { continue }
      link = eased(layout, fork, course.way, join) else continue
      if link.to.side == course.side { return link }
      return from_own_side(layout, fork, course) else link
    }
  }

  none
}

// A link that has too little room to turn in either curls or cuts its bend off. Moving its
// junctions apart makes it a little longer, so that's only chosen if it saves one of those.
fn eased(layout: Layout, fork: Spot, way: [Point], join: Spot) -> Link? {
  slides
    .map(
      ((earlier, later)) => (slid(layout, :fork, fork, -earlier), slid(layout, :join, join, later))
    )
    .filter(((start, end)) => are_apart(start, end))
    .map(((start, end)) => Link.between(layout.doodle, start, way, end))
    .min_by(it => it.cost(way))
}

// A link that can't turn in time for the nearest join overshoots, and curls back from the far side.
// This looks for any join that it can reach from the side where it was drawn, without crossing
// itself.
fn from_own_side(layout: Layout, fork: Spot, course: Course) -> Link? {
  doodle = layout.doodle

  // A scribble would cross itself whichever join it had, and it takes long to try them all.
  if loops_in(walk(doodle.lines[fork.span].poses[fork.index], course.way)) > 0 { return none }
  last_bend = course.way[max(0, course.way.size - last_bend_steps)..]
  var untried = spots_near(layout, course.join)
    .filter(join => are_apart(fork, join) and doodle.can_link(fork.span, join.span))
  for strands in widths {
    joins = untried.filter(join => has_room(layout, :join, join, strands))
    untried.retain(join => not joins.has(join))
    links = joins
      .map(join => Link.between(doodle, fork, course.way, join, side: course.side))
      .filter(it => it.to.side == course.side and loops_in(it.line) == 0)
      .filter(it => last_bend.all(point => it.line.passes_within(most_cut_off, point)))

    if links.min_by(it => it.cost(last_bend)) is some(best) { return best }
  }

  none
}

// Whether there are this many steps from a fork to its join, if they're on one span.
fn are_apart(fork: Spot, join: Spot, steps: Int = clearance) -> Bool {
  fork.span != join.span or join.index - fork.index >= steps
}

data Link { from: Anchor, line: Line, to: Anchor }

// It can be asked to come in to its join from one side, though it may not be able to.
fn Link.between(doodle: Doodle, fork: Spot, way: [Point], join: Spot, side: Side? = none) -> Link {
  onward = doodle.lines[fork.span].poses[fork.index..]
  backward = doodle.lines[join.span].poses[..join.index + 1].reversed()
  line = walk_to(onward[0], way, backward[0], side: side)
  Link {
    from: Anchor { spot: fork, side: side_of(onward, line.poses) },
    to: Anchor { spot: join, side: side_of(backward, line.poses.reversed()) },
    line,
  }
}

fn Link.cost(self, points: [Point]) -> F64 { @line.length() + neglect(@line, points) }
