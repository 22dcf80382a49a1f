// The order in which the patches are painted, which decides what's on top where braids cross.
// seams.stet finds the patches that lie across seams, and stacking.stet stacks them to split none.
import ../doodle/layout { Layout }
import ./cord { Cord }
import ./patch { Patch, patches_of }
import ./seams { straddles_of }
import ./stacking { Pair, keeps_seams_whole, stacked }

// A doodle with more patches than this is a scribble, and stacking it again would take too long.
const most_stacked_twice = 600

// The two ways to stack a span's own patches. Each goes over the one before it, or else they lie
// either way up. A patch that may be painted after the next also paints that one's first row.
table Stacking | rows_ahead: Int {
  in_turn      | 0
  either_way   | 1
}

// The patches' numbers, from the bottom up.
data Order { numbers: List<Int>, keeps_seams_whole: Bool }

pub fn in_painting_order(layout: Layout, cords: [List<Cord>]) -> List<Patch> {
  patches = patches_of(layout)
  var order = order_for(:in_turn, layout, cords, patches)

  // A loop that lies across both of its own junctions has to go under an earlier part of itself.
  if not order.keeps_seams_whole and patches.size <= most_stacked_twice {
    freer = order_for(:either_way, layout, cords, patches)
    if freer.keeps_seams_whole { order = freer }
  }

  order.numbers.map(number => patches[number])
}

fn order_for(way: Stacking, layout: Layout, cords: [List<Cord>], patches: [Patch]) -> Order {
  fixed: List<Pair> = match way {
    :in_turn => List<Pair>
      .filled_by(patches.size, number => Pair { under: number - 1, over: number })
      .filter(pair => patches[pair.over].from > 0)
    :either_way => []
  }

  straddles = straddles_of(layout.doodle.endings(), cords, patches, way.rows_ahead)
  numbers = stacked(patches.size, fixed, straddles)
  Order { keeps_seams_whole: keeps_seams_whole(numbers, straddles), numbers }
}
