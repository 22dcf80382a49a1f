// A braid is made in rows. Its strands lie in lanes, numbered from the left, and in each row
// neighbors change places in pairs, like bricks in a wall: lanes 0 and 1, 2 and 3 and so on in one
// row, and lanes 1 and 2, 3 and 4 in the next. Plaits differ in which of the two goes on top.
import ./leash { leash_count }

pub type Count = Int where 1 <= it <= leash_count

// There's a plait for each count of strands. Its pattern follows a strand from the left edge to the
// right, and says whether it goes over or under each strand that it meets.
pub table Plait | title: Str           | pattern: Str {
  single        | "single leash"       | ""
  twist         | "twist"              | "o"
  three         | "three-strand plait" | "ou"
  flat          | "flat sennit"        | "ouo"
  french        | "French sennit"      | "oouu"
  basket        | "basket weave"       | "ououo"
  fishtail      | "fishtail"           | "ooouuu"
  twill         | "twill"              | "oouuoou"
  herringbone   | "herringbone"        | "oouuoouu"
  lattice       | "lattice"            | "ououououo"
  feather       | "feather braid"      | "oouuouoouu"
  chevron       | "royal chevron"      | "ooouuuooouu"
}

pub fn plait_for(count: Count) -> Plait {
  claim result.pattern.size == count - 1

  Plait.all[count - 1]
}

// How a strand spends a row. One at the edge may have nobody to cross.
pub type Level = over | under | alone

// The lane that a strand is in after a row.
pub fn next_lane(count: Count, row: Size, lane: Int) -> Int {
  require 0 <= lane < count
  claim 0 <= result < count and lane - 1 <= result <= lane + 1
  claim if result == lane { lane == 0 or lane == count - 1 }

  neighbor = if lane % 2 == row % 2 { lane + 1 } else { lane - 1 }
  if 0 <= neighbor < count { neighbor } else { lane }
}

pub fn level(count: Count, row: Size, lane: Int) -> Level {
  require 0 <= lane < count
  claim (result == :alone) == (next_lane(count, row, lane) == lane)

  next = next_lane(count, row, lane)
  if next == lane { return :alone }
  is_rightward_on_top = plait_for(count).pattern[min(lane, next)] == 'o'
  if (next > lane) == is_rightward_on_top { :over } else { :under }
}

// No strand passes through another. Two strands never end a row in one lane, and if they end it the
// other way round, then one of them went over and the other went under.
pub proof fn strands_never_collide(count: Count, row: Size, left: Int, right: Int) {
  require 0 <= left < right < count
  claim next_lane(count, row, left) != next_lane(count, row, right)
  claim if next_lane(count, row, left) > next_lane(count, row, right) {
    (level(count, row, left) == :over and level(count, row, right) == :under)
      or (level(count, row, left) == :under and level(count, row, right) == :over)
  }
}
