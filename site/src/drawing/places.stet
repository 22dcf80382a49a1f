// Where a new junction could go. A fork can't go just after a join, and a join can't go just before
// a junction, so either may have to move a little way along from where it's wanted.
import ../doodle/draft { Spot }
import ../doodle/layout { Layout }
import ../doodle/room { can_braid, first_place, last_place }
import ../geometry/point { Point }
import ../rules/leash { leash_count }

// The most steps that a junction moves.
const little_way = 16

pub type Kind = fork | join

// The search looks for room for each of these counts of strands in turn. A wide braid needs more in
// a tight turn, or its strands bunch up. Any braid may grow wide, so room for twelve is better than
// room for one.
pub const widths = [leash_count, 1]

// The few spots that are worth trying for a junction, best first. For each width, that's the
// nearest with room on each span. The wanted span comes first, and then the others in order of how
// near they are to a point on the stroke.
pub fn shortlist(layout: Layout, kind: Kind, wanted: Spot, toward: Point) -> List<Spot> {
  nearby = spots_near(layout, wanted)
  var listed = List<Spot>()
  for strands in widths {
    var found = List<Spot>()
    for spot in nearby {
      if found.all(it => it.span != spot.span) and has_room(layout, kind, spot, strands) {
        found.push(spot)
      }
    }

    found.retain(it => not listed.has(it))
    found.sort_by(it => (it.span != wanted.span, layout.point_at(it).distance_to(toward)))
    listed.append(found)
  }

  listed
}

// Moves a spot along its span, as far as there's room for any braid.
pub fn slid(layout: Layout, kind: Kind, spot: Spot, steps: Int) -> Spot {
  for done in reverse 1..=steps.abs() {
    moved = Spot { ..spot, index: spot.index + if steps < 0 { -done } else { done } }
    if has_room(layout, kind, moved, leash_count) { return moved }
  }

  spot
}

pub fn has_room(layout: Layout, kind: Kind, spot: Spot, strands: Int) -> Bool {
  line = layout.doodle.lines[spot.span]
  first_place(spot.span) <= spot.index <= last_place(layout, spot.span)
    and (layout.doodle.left_of_join(spot.span) is none or can_braid(line, 0, spot.index, strands))
    and (kind == :fork or can_braid(line, spot.index, line.steps(), strands))
}

// Every spot a little way along the braid, nearest first.
pub fn spots_near(layout: Layout, spot: Spot) -> List<Spot> {
  var found: List<Spot> = [spot]
  for steps in 1..=little_way {
    found.append(ahead(layout, spot, steps) + behind(layout, spot, steps))
  }

  found
}

fn ahead(layout: Layout, spot: Spot, steps: Int) -> List<Spot> {
  beyond = spot.index + steps - layout.spines[spot.span].steps()
  if beyond <= 0 { return [Spot { ..spot, index: spot.index + steps }] }
  var found = List<Spot>()
  for span in spot.span + 1..layout.spines.size {
    if layout.doodle.endings()[spot.span].leads_to(span) {
      found.append(ahead(layout, Spot { span, index: 0 }, beyond))
    }
  }

  found
}

fn behind(layout: Layout, spot: Spot, steps: Int) -> List<Spot> {
  if steps <= spot.index { return [Spot { ..spot, index: spot.index - steps }] }
  var found = List<Spot>()
  for span in 0..spot.span {
    if layout.doodle.endings()[span].leads_to(spot.span) {
      found.append(
        behind(layout, Spot { span, index: layout.spines[span].steps() }, steps - spot.index)
      )
    }
  }

  found
}
