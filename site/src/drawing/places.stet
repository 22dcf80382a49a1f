// Where a new junction could go. A fork can't go just after a join, and a join can't go just before
// a junction, so either may have to move a little way along from where it's wanted.
import ../doodle/draft { Spot }
import ../doodle/layout { Layout }
import ../doodle/room { can_braid, first_place, last_place }
import ../geometry/point { Point }
import ../rules/leash { leash_count }

// The most steps that a junction moves.
const little_way = 16

pub type Kind = fork | join

// A spot that has room for a junction. A wide braid needs more in a tight turn, or its strands
// bunch up. Any braid may grow wide, so a place that has room for twelve is better than one that
// hasn't.
pub data Place { spot: Spot, suits_twelve: Bool }

// Every place a little way along the braid from a spot, nearest first.
pub fn places_near(layout: Layout, kind: Kind, wanted: Spot) -> List<Place> {
  spots_near(layout, wanted).filter_map(spot => {
    suits_twelve = has_room(layout, kind, spot, leash_count)
    if not suits_twelve and not has_room(layout, kind, spot, 1) { return none }
    some(Place { spot, suits_twelve })
  })
}

// The few of those places that are worth trying, best first. `toward` is a point on the stroke.
pub fn shortlist(layout: Layout, places: [Place], wanted: Spot, toward: Point) -> List<Spot> {
  best = first_on_each_span(layout, places.filter(it => it.suits_twelve), wanted, toward)
  best + first_on_each_span(layout, places, wanted, toward).filter(it => not best.has(it))
}

// The span that's wanted comes first, and then the others in order of how near they are to a point.
fn first_on_each_span(layout: Layout, places: [Place], wanted: Spot, toward: Point) -> List<Spot> {
  var found = List<Spot>()
  for Place { spot, .. } in places {
    if found.all(it => it.span != spot.span) { found.push(spot) }
  }

  found.sorted_by(
    it => (it.span != wanted.span, layout.spines[it.span].poses[it.index].at.distance_to(toward))
  )
}

// Moves a spot along its span, as far as there's room for any braid.
pub fn slid(layout: Layout, kind: Kind, spot: Spot, steps: Int) -> Spot {
  for done in reverse 1..=steps.abs() {
    moved = Spot { ..spot, index: spot.index + if steps < 0 { -done } else { done } }
    if has_room(layout, kind, moved, leash_count) { return moved }
  }

  spot
}

fn has_room(layout: Layout, kind: Kind, spot: Spot, strands: Int) -> Bool {
  line = layout.doodle.lines[spot.span]
  first_place(spot.span) <= spot.index <= last_place(layout, spot.span)
    and (layout.doodle.left_of_join(spot.span) is none or can_braid(line, 0, spot.index, strands))
    and (kind == :fork or can_braid(line, spot.index, line.steps(), strands))
}

// Nearest first.
fn spots_near(layout: Layout, spot: Spot) -> List<Spot> {
  var found: List<Spot> = [spot]
  for steps in 1..=little_way {
    found.append(ahead(layout, spot, steps) + behind(layout, spot, steps))
  }

  found
}

fn ahead(layout: Layout, spot: Spot, steps: Int) -> List<Spot> {
  beyond = spot.index + steps - layout.spines[spot.span].steps()
  if beyond <= 0 { return [Spot { ..spot, index: spot.index + steps }] }
  var found = List<Spot>()
  for span in spot.span + 1..layout.spines.size {
    if layout.doodle.endings()[spot.span].leads_to(span) {
      found.append(ahead(layout, Spot { span, index: 0 }, beyond))
    }
  }

  found
}

fn behind(layout: Layout, spot: Spot, steps: Int) -> List<Spot> {
  if steps <= spot.index { return [Spot { ..spot, index: spot.index - steps }] }
  var found = List<Spot>()
  for span in 0..spot.span {
    if layout.doodle.endings()[span].leads_to(spot.span) {
      found.append(
        behind(layout, Spot { span, index: layout.spines[span].steps() }, steps - spot.index)
      )
    }
  }

  found
}
