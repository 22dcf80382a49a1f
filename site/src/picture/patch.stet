// A braid is painted in short patches. So where it passes over another braid or over itself, the
// later patch covers the earlier one whole, and the two never seem to mingle.
import ../doodle/layout { Layout }

// A patch ends with the row that makes it this long, so it can't curl round and meet itself.
const patch_length = 95.0

// Some whole rows of one span, from one of its knots to a later one.
pub data Patch { span: Int, from: Int, to: Int }

// They're listed span by span, each from its start.
pub fn patches_of(layout: Layout) -> List<Patch> {
  var patches = List<Patch>()
  for span, knots in layout.knots {
    var from = 0
    for to in 1..knots.size {
      length = (knots[to] - knots[from]) * layout.spines[span].length()
      if length < patch_length and to < knots.size - 1 { continue }
      patches.push(Patch { span, from, to })
      from = to
    }
  }

  patches
}

// Where it begins and ends, as shares of the way along its span.
pub fn Patch.extent(self, layout: Layout) -> (F64, F64) {
  (layout.knots[@span][@from], layout.knots[@span][@to])
}
