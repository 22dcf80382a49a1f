// Works out what a stroke means from where it starts and ends, and makes that change.
import ../doodle/doodle { Doodle, Refusal }
import ../doodle/draft { Anchor, Spot }
import ../doodle/layout { Layout }
import ../doodle/plaiting_room { all_joins_near, slid, spots_with_room }
import ../doodle/sheet { Sheet }
import ../doodle/spacing { walked_clear }
import ../geometry/curls { loops_in }
import ../geometry/line { Line }
import ../geometry/point { Point }
import ../geometry/steering { neglect, walk, walk_to }
import ../geometry/trail
import ../picture/picking { dog_at, spot_at }
import ../picture/surface { Surface }
import ../rules/leash { Leash }
import ../rules/network { Side }
import ./anchoring {
  Junction, are_apart, departure, departures, fork_for, goes_backward, has_leash_for, join_for,
  side_of, side_of_entry,
}

const shortest_stroke = 56.0

// To come in from its own side, a link may cut this much off the last bend of its stroke.
const most_cut_off = 79.0
const last_bend_steps = 80

// A first line that's long enough frays into three at its end, so that it's a braid from the start.
const fray_steps = 19
const fray_spread = 96.0

pub type Change = began | branched(leash: Leash) | linked | led(leash: Leash)
pub data Drawn { doodle: Doodle, change: Change }

// What a stroke can start from.
type Origin = hand | dog(leash: Leash) | braid(spot: Spot)

fn origin_at(surface: Surface, point: Point) -> Origin? {
  if dog_at(surface.layout, point) is some(leash) { return :dog(leash) }
  if spot_at(surface, point) is some(spot) { return :braid(spot) }
  if surface.layout.doodle.sheet.is_at_hand(point) { :hand } else { none }
}

pub fn draw(surface: Surface, points: [Point]) -> Drawn {
  even = trail.evened(points)
  if trail.length(even) < shortest_stroke { fail Refusal.too_short }
  if origin_at(surface, even[0]) is some(origin) { return draw_from(surface, origin, even) }

  // A stroke may just as well be drawn from the loose end inward.
  match origin_at(surface, even[even.size - 1]) {
    some(:dog(_)) | none => fail Refusal.starts_nowhere
    some(origin) => draw_from(surface, origin, even.reversed())
  }
}

fn draw_from(surface: Surface, origin: Origin, points: [Point]) -> Drawn {
  layout = surface.layout
  match origin {
    :dog(leash) => lead(layout.doodle, leash, points)
    :hand if layout.doodle.is_blank() => begin(layout.doodle.sheet, points)
    :hand =>
      leave(surface, Spot { span: 0, index: 0 }, beyond_the_walker(layout.doodle.sheet, points))
    :braid(spot) => leave(surface, spot, points)
  }
}

fn beyond_the_walker(sheet: Sheet, points: [Point]) -> List<Point> {
  first = points.find_where(point => not sheet.is_at_hand(point)) else fail Refusal.too_short
  points[first..].list()
}

fn begin(sheet: Sheet, points: [Point]) -> Drawn {
  outside = beyond_the_walker(sheet, points)
  trunk = walk(sheet.setting_off(outside[0]), outside)
  var doodle = Doodle.with_trunk(sheet, trunk)
  if trunk.steps() >= fray_steps + 12 {
    doodle = frayed(doodle, trunk, trunk.steps() - fray_steps, -fray_spread)
    doodle = frayed(doodle, trunk, trunk.steps() - fray_steps - 2, fray_spread)
  }

  Drawn { doodle: walked_clear(doodle, doodle.dogs()), change: :began }
}

fn frayed(doodle: Doodle, trunk: Line, index: Int, sideways: F64) -> Doodle {
  line = walk(trunk.poses[index], [trunk.poses[trunk.steps() - 3].beside(sideways)])
  side = side_of(trunk.poses[index..], line.poses)
  doodle.with_branch(Anchor { spot: Spot { span: 0, index }, side }, line)
}

fn lead(doodle: Doodle, leash: Leash, points: [Point]) -> Drawn {
  span = doodle.span_of(leash) else panic("the dog was just touched")
  line = walk(doodle.lines[span].end(), points)
  Drawn { doodle: walked_clear(doodle.with_lead(span, line), [leash]), change: :led(leash) }
}

// A stroke from a braid ends at a new dog, unless it ends on a braid too.
fn leave(surface: Surface, from: Spot, points: [Point]) -> Drawn {
  layout = surface.layout
  to = spot_at(surface, points[points.size - 1]) else return branch(layout, from, points)
  (exits, entries) = (departures(layout, from, points), departures(layout, to, points.reversed()))
  link(layout, exits[0], points, entries[0]) catch refusal {
    if refusal == :too_short { fail refusal }

    // Another braid that the stroke could mean may have a leash for it, or more room.
    var reason = refusal
    for exit in exits {
      for entry in entries.filter(it => has_leash_for(layout, exit, it)) {
        return link(layout, exit, points, entry) catch other {
          reason = other
          continue
        }
      }
    }

    fail reason
  }
}

fn branch(layout: Layout, from: Spot, points: [Point]) -> Drawn {
  doodle = layout.doodle
  leash = doodle.spare_leash() else fail Refusal.no_leash_left
  Junction { spot: wanted, skipped } = fork_for(layout, departure(layout, from, points), points)
  for spot in spots_with_room(layout, :fork, wanted, points[skipped]) {
    stem = doodle.lines[spot.span].poses[spot.index..]
    line = walk(stem[0], points[skipped..])
    if line.length() >= shortest_stroke {
      branched = doodle.with_branch(Anchor { spot, side: side_of(stem, line.poses) }, line)
      return Drawn { doodle: walked_clear(branched, [leash]), change: :branched(leash) }
    }

    // If the fork has moved, it may be that and not the stroke which left the branch short.
    if spot == wanted { fail Refusal.too_short }
  }

  fail Refusal.no_room
}

fn link(layout: Layout, from: Junction, points: [Point], to: Junction) -> Drawn {
  // Strands only run away from the hand, so a stroke that goes against them is turned round.
  if goes_backward(layout, from, to) { return link(layout, to, points.reversed(), from) }

  (leaving, arriving) = (fork_for(layout, from, points), join_for(layout, to, points.reversed()))
  (fork, join) = (leaving.spot, arriving.spot)
  between = points[leaving.skipped..max(points.size - arriving.skipped, leaving.skipped)]
  is_a_blip = not are_apart(fork, join, steps: 12) and trail.length(between) < shortest_stroke
  if is_a_blip { fail Refusal.too_short }

  doodle = layout.doodle
  if not doodle.can_link(fork.span, join.span) { fail Refusal.none_to_spare }

  side = side_of_entry(layout, to, points.reversed())
  joins = spots_with_room(layout, :join, join, points[points.size - 1 - arriving.skipped])
  for start in spots_with_room(layout, :fork, fork, points[leaving.skipped]) {
    for end in joins {
      if not doodle.can_link(start.span, end.span) { continue }
      var best = best_link(layout, start, between, end) else continue
      if best.to.side != side and link_from(side, layout, start, between, join) is some(better) {
        best = better
      }

      return Drawn { doodle: doodle.with_link(best.from, best.line, best.to), change: :linked }
    }
  }

  fail Refusal.no_room
}

// A link that has too little room to turn in either curls or cuts its bend off. Moving its
// junctions apart makes it a little longer, so that's only chosen if it saves one of those. A
// hairpin overshoots, so there it's the join that has to move.
fn best_link(layout: Layout, fork: Spot, points: [Point], join: Spot) -> Link? {
  [(0, 0), (5, 5), (10, 10), (0, 16)]
    .map(
      ((earlier, later)) => (slid(layout, :fork, fork, -earlier), slid(layout, :join, join, later))
    )
    .filter(((start, end)) => are_apart(start, end))
    .map(((start, end)) => link_between(layout.doodle, start, points, end))
    .min_by(it => it.cost(points))
}

// A link that can't turn in time for the nearest join overshoots, and curls back from the far side.
// This looks for any join that it can reach from the side where it was drawn, without crossing
// itself.
fn link_from(side: Side, layout: Layout, fork: Spot, points: [Point], wanted: Spot) -> Link? {
  doodle = layout.doodle

  // A scribble would cross itself whichever join it had, and it takes long to try them all.
  if loops_in(walk(doodle.lines[fork.span].poses[fork.index], points)) > 0 { return none }
  last_bend = points[max(0, points.size - last_bend_steps)..]
  for joins in all_joins_near(layout, wanted) {
    links = joins
      .filter(join => are_apart(fork, join) and doodle.can_link(fork.span, join.span))
      .map(join => link_between(doodle, fork, points, join, side: side))
      .filter(it => it.to.side == side and loops_in(it.line) == 0)
      .filter(it => last_bend.all(point => it.line.passes_within(most_cut_off, point)))

    if links.min_by(it => it.cost(last_bend)) is some(best) { return best }
  }

  none
}

data Link { from: Anchor, line: Line, to: Anchor }

fn Link.cost(self, points: [Point]) -> F64 { @line.length() + neglect(@line, points) }

fn link_between(
  doodle: Doodle,
  fork: Spot,
  points: [Point],
  join: Spot,
  side: Side? = none,
) -> Link {
  onward = doodle.lines[fork.span].poses[fork.index..]
  backward = doodle.lines[join.span].poses[..join.index + 1].reversed()
  way = side.map(it => if it == :left { -1.0 } else { 1.0 })
  line = walk_to(onward[0], points, backward[0], side: way)
  Link {
    from: Anchor { spot: fork, side: side_of(onward, line.poses) },
    to: Anchor { spot: join, side: side_of(backward, line.poses.reversed()) },
    line,
  }
}
