// The strands that meet at a join need a stretch of braid to cross in. So a new fork can't go just
// after a join, and a new join can't go just before a junction. It moves a little way along.
import ../geometry/point { Point }
import ./anchoring { first_place, last_place }
import ./draft { Spot }
import ./layout { Layout }

// A span that's this many steps long has room for the rows in which a join's two sides cross.
const plaiting_steps = 6

// The most steps that a junction moves for this.
const little_way = 16

pub type Kind = fork | join

// The nearest spot with room on each span that's a little way along the braid, in either direction.
// The spot's own span comes first, and then the others in order of how near they are to a point.
pub fn spots_with_room(layout: Layout, kind: Kind, spot: Spot, toward: Point) -> List<Spot> {
  var found = List<Spot>()
  for steps in 0..=little_way {
    for other in ahead(layout, spot, steps) + behind(layout, spot, steps) {
      (first, last) = room_on(layout, kind, other.span)
      if first <= other.index <= last and found.all(it => it.span != other.span) {
        found.push(other)
      }
    }
  }

  found.sorted_by(
    it => (it.span != spot.span, layout.spines[it.span].poses[it.index].at.distance_to(toward))
  )
}

// Moves a spot that has room along its span, as far as there's still room.
pub fn slid(layout: Layout, kind: Kind, spot: Spot, steps: Int) -> Spot {
  (first, last) = room_on(layout, kind, spot.span)
  Spot { ..spot, index: (spot.index + steps).clamp(first, last) }
}

// The first and the last place for a junction on a span. If there's none, the last comes first.
fn room_on(layout: Layout, kind: Kind, span: Int) -> (Int, Int) {
  (first, last) = (first_place(span), last_place(layout, span))
  (
    if layout.doodle.left_of_join(span) is none { first } else { max(first, plaiting_steps) },
    if kind == :fork { last } else { min(last, layout.spines[span].steps() - plaiting_steps) },
  )
}

fn ahead(layout: Layout, spot: Spot, steps: Int) -> List<Spot> {
  beyond = spot.index + steps - layout.spines[spot.span].steps()
  if beyond <= 0 { return [Spot { ..spot, index: spot.index + steps }] }
  var found = List<Spot>()
  for span in spot.span + 1..layout.spines.size {
    if layout.doodle.endings()[spot.span].leads_to(span) {
      found.append(ahead(layout, Spot { span, index: 0 }, beyond))
    }
  }

  found
}

fn behind(layout: Layout, spot: Spot, steps: Int) -> List<Spot> {
  if steps <= spot.index { return [Spot { ..spot, index: spot.index - steps }] }
  var found = List<Spot>()
  for span in 0..spot.span {
    if layout.doodle.endings()[span].leads_to(spot.span) {
      found.append(
        behind(layout, Spot { span, index: layout.spines[span].steps() }, steps - spot.index)
      )
    }
  }

  found
}
