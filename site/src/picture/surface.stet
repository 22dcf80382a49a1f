// A layout with its strands, and its patches in the order that they're painted. That order is slow
// to work out, so the page makes one Surface for each doodle, and both paints and points with it.
import ../doodle/layout { Layout }
import ./cord { Cord, cords_of }
import ./ordering { in_painting_order }
import ./patch { Patch }

// The cords are listed by span.
pub type Surface {
  pub readonly layout: Layout,
  pub readonly cords: List<List<Cord>>,
  pub readonly patches: List<Patch>,
}

pub fn Surface.of(layout: Layout) -> Surface {
  cords = List.filled_by(layout.spines.size, span => cords_of(layout, span))
  Surface { layout, patches: in_painting_order(layout, cords), cords }
}
