// The strands that meet at a join need a stretch of braid to cross in. So a new fork can't go just
// after a join, and a new join can't go just before a junction. It moves a little way along.
import ../geometry/line { Line }
import ../geometry/point { Point }
import ../rules/leash { leash_count }
import ./draft { Spot }
import ./layout { Layout, reach_of }
import ./rows { row_ends }

// The fewest steps between two junctions.
pub const clearance = 2

// A fork or a join keeps this many steps from a dog, who would otherwise be sitting on it.
pub const dog_clearance = 7

// The strands need this many steps to fan out of the hand.
pub const hand_clearance = 9

// Two sides cross within two rows, and there's a loose row before and after those.
const rows_needed = 4

// A stretch that's this many steps long has room for those rows, however it bends.
const ample_steps = 21

// The most steps that a junction moves.
const little_way = 16

pub type Kind = fork | join

// The spots a little way along the braid that have room for a junction, best first. A wide braid
// needs more in a tight turn, or its strands bunch up. Any braid may grow wide, so a spot that
// allows for that is better than one that doesn't.
pub fn spots_with_room(layout: Layout, kind: Kind, spot: Spot, toward: Point) -> List<Spot> {
  wide = nearest_spots(layout, kind, spot, toward, leash_count)
  wide + nearest_spots(layout, kind, spot, toward, 1).filter(it => not wide.has(it))
}

// There's at most one on each span. The spot's own span comes first, and then the others in order
// of how near they are to a point.
fn nearest_spots(
  layout: Layout,
  kind: Kind,
  spot: Spot,
  toward: Point,
  strands: Int,
) -> List<Spot> {
  var found = List<Spot>()
  for other in spots_near(layout, spot) {
    if found.all(it => it.span != other.span) and has_room(layout, kind, other, strands) {
      found.push(other)
    }
  }

  found.sorted_by(
    it => (it.span != spot.span, layout.spines[it.span].poses[it.index].at.distance_to(toward))
  )
}

// Every spot a little way along the braid that has room for a join. The first list allows for any
// braid, and the second has the rest.
pub fn all_joins_near(layout: Layout, spot: Spot) -> [List<Spot>; 2] {
  roomy = spots_near(layout, spot).filter(it => has_room(layout, :join, it, 1))
  wide = roomy.filter(it => has_room(layout, :join, it, leash_count))
  [copy wide, roomy.filter(it => not wide.has(it))]
}

// Nearest first.
fn spots_near(layout: Layout, spot: Spot) -> List<Spot> {
  var found: List<Spot> = [spot]
  for steps in 1..=little_way {
    found.append(ahead(layout, spot, steps) + behind(layout, spot, steps))
  }

  found
}

// Moves a spot along its span, as far as there's room for any braid.
pub fn slid(layout: Layout, kind: Kind, spot: Spot, steps: Int) -> Spot {
  for done in reverse 1..=steps.abs() {
    moved = Spot { ..spot, index: spot.index + if steps < 0 { -done } else { done } }
    if has_room(layout, kind, moved, leash_count) { return moved }
  }

  spot
}

fn has_room(layout: Layout, kind: Kind, spot: Spot, strands: Int) -> Bool {
  line = layout.doodle.lines[spot.span]
  first_place(spot.span) <= spot.index <= last_place(layout, spot.span)
    and (layout.doodle.left_of_join(spot.span) is none or can_braid(line, 0, spot.index, strands))
    and (kind == :fork or can_braid(line, spot.index, line.steps(), strands))
}

pub fn can_braid(line: Line, from: Int, to: Int, strands: Int) -> Bool {
  to - from >= ample_steps or row_ends(line.part(from, to), reach_of(strands), 1).size > rows_needed
}

fn ahead(layout: Layout, spot: Spot, steps: Int) -> List<Spot> {
  beyond = spot.index + steps - layout.spines[spot.span].steps()
  if beyond <= 0 { return [Spot { ..spot, index: spot.index + steps }] }
  var found = List<Spot>()
  for span in spot.span + 1..layout.spines.size {
    if layout.doodle.endings()[spot.span].leads_to(span) {
      found.append(ahead(layout, Spot { span, index: 0 }, beyond))
    }
  }

  found
}

fn behind(layout: Layout, spot: Spot, steps: Int) -> List<Spot> {
  if steps <= spot.index { return [Spot { ..spot, index: spot.index - steps }] }
  var found = List<Spot>()
  for span in 0..spot.span {
    if layout.doodle.endings()[span].leads_to(spot.span) {
      found.append(
        behind(layout, Spot { span, index: layout.spines[span].steps() }, steps - spot.index)
      )
    }
  }

  found
}

pub fn first_place(span: Int) -> Int {
  if span == 0 { hand_clearance } else { clearance }
}

pub fn last_place(layout: Layout, span: Int) -> Int {
  is_dogs = layout.doodle.endings()[span] is :dog(_)
  layout.spines[span].steps() - if is_dogs { dog_clearance } else { clearance }
}
