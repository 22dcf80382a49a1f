// Works out what a stroke means from where it starts and ends, and makes that change.
import ../doodle/doodle { Doodle, Refusal }
import ../doodle/draft { Anchor, Spot }
import ../doodle/layout { Layout }
import ../doodle/sheet { Sheet }
import ../doodle/spacing { walked_clear }
import ../geometry/line { Line }
import ../geometry/point { Point }
import ../geometry/steering { walk }
import ../geometry/trail
import ../picture/picking { dog_at, spot_at }
import ../picture/surface { Surface }
import ../rules/leash { Leash }
import ./anchoring { StrokeEnd, departure, fork_for, shortest_stroke, side_of }
import ./linking { linked }
import ./places { shortlist }

// A first line that's long enough frays into three at its end, so that it's a braid from the start.
const fray_steps = 19
const fray_spread = 96.0

pub type Change = began | branched(leash: Leash) | linked | led(leash: Leash)
pub data Drawn { doodle: Doodle, change: Change }

// What a stroke can start from.
type Origin = hand | dog(leash: Leash) | braid(spot: Spot)

fn origin_at(surface: Surface, point: Point) -> Origin? {
  if dog_at(surface.layout, point) is some(leash) { return :dog(leash) }
  if spot_at(surface, point) is some(spot) { return :braid(spot) }
  if surface.layout.doodle.sheet.is_at_hand(point) { :hand } else { none }
}

pub fn draw(surface: Surface, points: [Point]) -> Drawn {
  even = trail.evened(points)
  if trail.length(even) < shortest_stroke { fail Refusal.too_short }
  if origin_at(surface, even[0]) is some(origin) { return draw_from(surface, origin, even) }

  // A stroke may just as well be drawn from the loose end inward.
  match origin_at(surface, even[even.size - 1]) {
    some(:dog(_)) | none => fail Refusal.starts_nowhere
    some(origin) => draw_from(surface, origin, even.reversed())
  }
}

fn draw_from(surface: Surface, origin: Origin, points: [Point]) -> Drawn {
  layout = surface.layout
  match origin {
    :dog(leash) => lead(layout.doodle, leash, points)
    :hand if layout.doodle.is_blank() => begin(layout.doodle.sheet, points)
    :hand =>
      leave(surface, Spot { span: 0, index: 0 }, beyond_the_walker(layout.doodle.sheet, points))
    :braid(spot) => leave(surface, spot, points)
  }
}

fn beyond_the_walker(sheet: Sheet, points: [Point]) -> List<Point> {
  first = points.find_where(point => not sheet.is_at_hand(point)) else fail Refusal.too_short
  points[first..].list()
}

fn begin(sheet: Sheet, points: [Point]) -> Drawn {
  outside = beyond_the_walker(sheet, points)
  trunk = walk(sheet.setting_off(outside[0]), outside)
  var doodle = Doodle.with_trunk(sheet, trunk)
  if trunk.steps() >= fray_steps + 12 {
    doodle = frayed(doodle, trunk, trunk.steps() - fray_steps, -fray_spread)
    doodle = frayed(doodle, trunk, trunk.steps() - fray_steps - 2, fray_spread)
  }

  Drawn { doodle: walked_clear(doodle, doodle.dogs()), change: :began }
}

fn frayed(doodle: Doodle, trunk: Line, index: Int, sideways: F64) -> Doodle {
  line = walk(trunk.poses[index], [trunk.poses[trunk.steps() - 3].beside(sideways)])
  side = side_of(trunk.poses[index..], line.poses)
  doodle.with_branch(Anchor { spot: Spot { span: 0, index }, side }, line)
}

fn lead(doodle: Doodle, leash: Leash, points: [Point]) -> Drawn {
  span = doodle.span_of(leash) else panic("the dog was just touched")
  line = walk(doodle.lines[span].end(), points)
  Drawn { doodle: walked_clear(doodle.with_lead(span, line), [leash]), change: :led(leash) }
}

// A stroke from a braid ends at a new dog, unless it ends on a braid too.
fn leave(surface: Surface, from: Spot, points: [Point]) -> Drawn {
  layout = surface.layout
  to = spot_at(surface, points[points.size - 1]) else return branch(layout, from, points)
  Drawn { doodle: linked(layout, from, points, to), change: :linked }
}

fn branch(layout: Layout, from: Spot, points: [Point]) -> Drawn {
  doodle = layout.doodle
  leash = doodle.spare_leash() else fail Refusal.no_leash_left
  StrokeEnd { spot: wanted, skipped } = fork_for(layout, departure(layout, from, points), points)
  for spot in shortlist(layout, :fork, wanted, points[skipped]) {
    stem = doodle.lines[spot.span].poses[spot.index..]
    line = walk(stem[0], points[skipped..])
    if line.length() >= shortest_stroke {
      branched = doodle.with_branch(Anchor { spot, side: side_of(stem, line.poses) }, line)
      return Drawn { doodle: walked_clear(branched, [leash]), change: :branched(leash) }
    }

    // If the fork has moved, it may be that and not the stroke which left the branch short.
    if spot == wanted { fail Refusal.too_short }
  }

  fail Refusal.no_room
}
