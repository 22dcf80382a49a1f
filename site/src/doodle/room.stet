// The room that a junction needs along its braid. It keeps clear of the hand, the dogs and other
// junctions, and the strands that meet at a join need some braid to cross in.
import ../geometry/line { Line }
import ./lanes { reach_of }
import ./layout { Layout }
import ./rows { row_ends }

// The fewest steps between two junctions.
pub const clearance = 2

// A fork or a join keeps this many steps from a dog, who would otherwise be sitting on it.
pub const dog_clearance = 7

// The strands need this many steps to fan out of the hand.
pub const hand_clearance = 9

// Two sides cross within two rows, and there's a loose row before and after those.
const rows_needed = 4

// A stretch that's this many steps long has room for those rows, however it bends.
const ample_steps = 21

// Whether a part of a line that follows a join has room for this many strands to cross in.
pub fn can_braid(line: Line, from: Int, to: Int, strands: Int) -> Bool {
  to - from >= ample_steps or row_ends(line.part(from, to), reach_of(strands), 1).size > rows_needed
}

// The first and last places on a span that are clear of its ends.
pub fn first_place(span: Int) -> Int {
  if span == 0 { hand_clearance } else { clearance }
}

pub fn last_place(layout: Layout, span: Int) -> Int {
  is_dogs = layout.doodle.endings()[span] is :dog(_)
  layout.spines[span].steps() - if is_dogs { dog_clearance } else { clearance }
}
