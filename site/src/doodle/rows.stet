// Where a span's rows begin and end. They're evenly spaced, except in a wide braid's tight turns.
// There they're longer, or on the inside of the turn the strands would run into each other.
import ../geometry/line { Line, step }
import ../geometry/point { turn_between }

// The length of one row of a plait.
const row_length = 11.0

// Strands need a row to be this long, even on the inside of a turn.
const shortest_row = 5.5

// No row is stretched to more than this.
const longest_row = 40.0

// No step is given more than this many times the rows of the one beside it.
const steepest_change = 1.3

// The ends of the rows, as shares of the way along a spine, from 0 to 1. The braid's outermost
// strands are at `reach` from the spine.
pub fn row_ends(spine: Line, reach: F64, fewest_rows: Int) -> List<F64> {
  claim result.size > fewest_rows

  room = eased(List.filled_by(spine.steps(), index => room_in_step(spine, index, reach)))
  total = room.sum()
  rows = max((total * step / row_length).to_int_clamped(), fewest_rows)
  var index = 0, passed = 0.0
  var ends = List<F64>()
  for row in 0..rows {
    wanted = total * F64(row) / F64(rows)
    while passed + room[index] < wanted { (index, passed) = (index + 1, passed + room[index]) }
    ends.push((F64(index) + (wanted - passed) / room[index]) / F64(spine.steps()))
  }

  ends + [1.0]
}

// The share of a step's usual rows that there's room for.
fn room_in_step(spine: Line, index: Int, reach: F64) -> F64 {
  inside = inside_of_step(spine, index, reach)
  (inside / step * row_length / shortest_row).clamp(row_length / longest_row, 1.0)
}

// How far the strand on the inside of a turn goes in one step.
fn inside_of_step(spine: Line, index: Int, reach: F64) -> F64 {
  (from, to) = (spine.poses[index], spine.poses[index + 1])
  from.at.distance_to(to.at) - reach * turn_between(from.angle, to.angle).abs()
}

// Whether a braid turns too tightly anywhere for even the longest rows, so that its strands bunch.
pub fn is_too_tight(spine: Line, reach: F64) -> Bool {
  any index in 0..spine.steps() {
    inside_of_step(spine, index, reach) * longest_row / step < shortest_row
  }
}

// A row that's much longer than the next would make the strands kink.
fn eased(room: [F64]) -> List<F64> {
  var lowered = room.list()
  for index in 1..room.size {
    lowered[index] = min(lowered[index], lowered[index - 1] * steepest_change)
  }

  for index in reverse 1..room.size {
    lowered[index - 1] = min(lowered[index - 1], lowered[index] * steepest_change)
  }

  lowered
}
