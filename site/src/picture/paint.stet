// The SVG paths that paint each patch.
import ../doodle/layout { Layout }
import ../rules/leash { Leash }
import ./cord { Cord, Section }
import ./overpass { Strip, shadows_of }
import ./patch { Patch }
import ./surface { Surface }

// A strand's color runs this much further than its outline, or a hairline would show at each seam.
const overlap = 0.07

// The SVG paths for some of one leash.
pub data Paths { leash: Leash, outline: Text, color: Text }

// Every strand is painted in `lower`, and then again in `upper` wherever it's on top.
pub data PaintedPatch {
  span: Int,
  distance_from_hand: F64,
  silhouette: Text,
  shadow: List<Strip>,
  lower: List<Paths>,
  upper: List<Paths>,
}

// The patches, in the order that they're painted.
pub fn painted_patches(surface: Surface) -> List<PaintedPatch> {
  Surface { layout, cords, patches } = surface
  distances = distances_from_hand(layout)
  shadows = shadows_of(layout, patches)
  var painted = List<PaintedPatch>(), begun = Set<Knot>()
  for number, patch in patches {
    Patch { span, from, to } = patch
    upper = upper_section(patch, cords[span][0].rows(), begun)
    painted.push(paint(layout, patch, upper, cords[span], distances[span], shadows[number]))
    for knot in [from, to] { begun.add(Knot { span, number: knot }) }
  }

  painted
}

data Knot { span: Int, number: Int }

// Of the two patches at a seam, the later paints the upper layer for a row on each side, so that
// its lower layer can't cut into that. `begun` has the ends of the patches that came before.
fn upper_section(patch: Patch, rows_in_span: Int, begun: Set<Knot>) -> Section {
  Patch { span, from, to } = patch
  start = if begun.has(Knot { span, number: from }) { from - 1 } else { from + 1 }
  end = if begun.has(Knot { span, number: to }) { to + 1 } else { to - 1 }
  Section {
    from: F64(if from == 0 { from } else { start }),
    to: F64(if to == rows_in_span { to } else { end }),
  }
}

// How far the start of each span is from the hand, by the longest way.
pub fn distances_from_hand(layout: Layout) -> List<F64> {
  var distances = List.filled(layout.spines.size, 0.0)
  for span, ending in layout.doodle.endings() {
    for next in span + 1..distances.size {
      if ending.leads_to(next) {
        distances[next] = max(distances[next], distances[span] + layout.spines[span].length())
      }
    }
  }

  distances
}

fn paint(
  layout: Layout,
  patch: Patch,
  upper: Section,
  cords: [Cord],
  span_distance: F64,
  shadow: [Strip],
) -> PaintedPatch {
  lower = cords.map(cord => paths_of(cord, [Section { from: F64(patch.from), to: F64(patch.to) }]))
  PaintedPatch {
    span: patch.span,
    distance_from_hand: span_distance + layout.spines[patch.span].length() * patch.extent(layout).0,
    silhouette: lower.map(paths => paths.outline).join(""),
    shadow,
    lower,
    upper: cords.filter_map(cord => upper_paths(cord, upper)),
  }
}

fn upper_paths(cord: Cord, part: Section) -> Paths? {
  sections = cord.raised().filter_map(raised => {
    both = Section { from: max(raised.from, part.from), to: min(raised.to, part.to) }
    if both.from < both.to { some(both) } else { none }
  })

  if sections.is_empty() { return none }
  paths_of(cord, sections)
}

fn paths_of(cord: Cord, sections: [Section]) -> Paths {
  Paths {
    leash: cord.leash,
    outline: sections.map(it => cord.curve.path(it.from, it.to)).join(""),
    color: sections.map(it => cord.curve.path(it.from - overlap, it.to + overlap)).join(""),
  }
}
