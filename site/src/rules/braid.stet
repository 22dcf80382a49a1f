// The strands of one span, row by row.
import ./leash { Leash, leash_count }
import ./plait { Count, next_lane }

// There's a lineup before each row and one after the last. It lists the leashes from left to right.
pub type Braid { pub readonly count: Count, pub readonly lineups: List<List<Leash>> }
  claim @lineups.size > 0 and every lineup in @lineups { lineup.size == @count }
  // A strand keeps its color from each row to the next.
  claim every row in 0..@lineups.size - 1 {
    every lane in 0..@count {
      @lineups[row + 1][next_lane(@count, row, lane)] == @lineups[row][lane]
    }
  }

// Plaits backward from the order in which the strands have to come out.
pub fn Braid.ending_with(last: [Leash], rows: Size) -> Braid {
  require 1 <= last.size <= leash_count
  claim result.count == last.size and result.rows() == rows and result.last() == last

  count: Count = last.size
  var lineups = List<List<Leash>>.filled(rows + 1, last.list())
  for row in reverse 0..rows {
    after = copy lineups[row + 1]
    lineups[row] = List.filled_by(count, lane => after[next_lane(count, row, lane)])
  }

  Braid { count, lineups }
}

pub fn Braid.rows(self) -> Size { @lineups.size - 1 }
pub fn Braid.first(self) -> [Leash] { @lineups[0] }
pub fn Braid.last(self) -> [Leash] { @lineups[@rows()] }

// The lane that a leash is in before each row and after the last, or none if it isn't in the braid.
pub fn Braid.lanes_of(self, leash: Leash) -> List<Int>? {
  claim (result is none) == not @first().has(leash)
  claim if result is some(lanes) {
    lanes.size == @lineups.size and every row, lane in lanes { @lineups[row].get(lane) == leash }
  }

  var lane: Int = try @first().find(leash)
  var lanes: List<Int> = [lane]
  for row in 0..@rows() {
    invariant lanes.size == row + 1 and lanes[row] == lane

    lane = next_lane(@count, row, lane)
    lanes.push(lane)
  }

  lanes
}

// How many rows it takes for a braid's first few strands to cross the rest. In the first row,
// neighbors pair off from the left, so an even number of them keep to themselves.
pub fn rows_to_cross(left: Int) -> Size {
  if left % 2 == 0 { 2 } else { 1 }
}

// Given those rows, a strand that began on the left changes places with one that began on the
// right.
pub proof fn sides_cross(braid: Braid, left: Int) {
  require 1 <= left < braid.count and braid.rows() >= rows_to_cross(left)

  spec (before, after) =
    (braid.lineups[rows_to_cross(left) - 1], braid.lineups[rows_to_cross(left)])
  claim braid.first()[..left].has(before[left - 1]) and braid.first()[left..].has(before[left])
  claim after[left] == before[left - 1] and after[left - 1] == before[left]

  if left % 2 == 0 {
    prove braid.first()[..left][left - 2] == before[left - 1]
    prove braid.first()[left..][min(1, braid.count - left - 1)] == before[left]
  }
}
