// The handles by which junctions are dragged. A junction is known by the first span that ends at
// it.
import ../geometry/point { Point }
import ./doodle { Doodle }
import ./layout { Layout }

// Junctions that are fewer steps apart than this share a handle.
pub const handle_clearance = 5

pub data Handle { junctions: List<Int> }

pub fn handles_of(doodle: Doodle) -> List<Handle> {
  var handles = List<Handle>()
  for span, line in doodle.lines {
    junction = junction_after(doodle, span) else continue
    if junction == span { handles.push(Handle { junctions: [span] }) }
    if line.steps() < handle_clearance and junction_before(doodle, span) is some(earlier) {
      tied = handles.filter(it => it.junctions.has(earlier) or it.junctions.has(junction))
      handles.retain(it => not tied.has(it))
      handles.push(Handle { junctions: tied.flat_map(it => it.junctions) })
    }
  }

  handles
}

pub fn junction_before(doodle: Doodle, span: Int) -> Int? {
  Int(try doodle.endings().find_where(ending => ending.leads_to(span)))
}

fn junction_after(doodle: Doodle, span: Int) -> Int? {
  match doodle.endings()[span] {
    :dog(_) => none
    :fork(_, _) => span
    :join(into, _) => junction_before(doodle, into)
  }
}

pub fn Handle.has_start_of(self, doodle: Doodle, span: Int) -> Bool {
  @junctions.has(junction_before(doodle, span) else return false)
}

pub fn Handle.has_end_of(self, doodle: Doodle, span: Int) -> Bool {
  @junctions.has(junction_after(doodle, span) else return false)
}

// It's seen in the middle of its junctions.
pub fn Handle.place(self, layout: Layout) -> Point {
  var total = Point {}
  for span in @junctions {
    total = total + match layout.doodle.endings()[span] {
      :join(into, _) => layout.spines[into].start().at
      else => layout.spines[span].end().at
    }
  }

  total / F64(@junctions.size)
}
