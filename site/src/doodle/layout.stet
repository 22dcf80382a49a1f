// Where a doodle's braids lie, once they've been nudged aside at their junctions, and how they're
// divided into rows and woven.
import ../geometry/line { Line }
import ../geometry/point { Point }
import ../rules/braid { rows_to_cross }
import ../rules/leash { Leash }
import ../rules/weave { Weave, weave }
import ./doodle { Doodle }
import ./draft { Spot }
import ./lanes { lane_width, reach_of }
import ./nudges { nudged, settled_nudges }
import ./rows { row_ends }

// A span that's any fewer steps long than this never has a plaited row.
const shortest_plait = 5

// A spine is the middle of a span's braid. Its knots are where its rows begin and end, as shares
// of the way along it.
pub type Layout {
  pub readonly doodle: Doodle,
  pub readonly weave: Weave,
  pub readonly spines: List<Line>,
  pub readonly knots: List<List<F64>>,
}
  // The weave is this doodle's own, so what's proved of a weave is true of the one that's drawn.
  claim @weave.network == @doodle.shares.network and @spines.size == @weave.braids.size
  claim every span, braid in @weave.braids { braid.count == @doodle.shares.counts[span] }
  // A join that has the room gets the rows in which its sides cross (`sides_cross` in braid.stet).
  claim every left, ending in @doodle.endings() {
    if ending is :join(into, :left)
        and @doodle.plaiting.braids_tight_joins
        and @doodle.lines[into].steps() >= shortest_plait {
      @weave.braids[into].rows() >= rows_to_cross(@weave.braids[left].count)
    }
  }

pub fn Layout.of(doodle: Doodle) -> Layout {
  claim identical(result.doodle, doodle)

  nudges = settled_nudges(doodle)
  spines = List<Line>.filled_by(nudges.size, span => nudged(doodle.lines[span], nudges[span]))
  knots = List<List<F64>>.filled_by(spines.size, span => {
    reach = reach_of(doodle.shares.counts[span])
    row_ends(spines[span], reach, loose_rows(span) + rows_owed(doodle, span))
  })

  plaited_rows = List.filled_by(knots.size, span => Size(knots[span].size - 1 - loose_rows(span)))
  Layout { doodle, weave: weave(doodle.shares, plaited_rows), spines, knots }
}

// Strands lie unplaited for a row at each end of a span, and for longer as they fan out of the
// hand.
pub fn loose_rows_before(span: Int) -> Int {
  if span == 0 { 5 } else { 1 }
}

fn loose_rows(span: Int) -> Int { loose_rows_before(span) + 1 }

// A wide braid has few rows in a tight turn, but after a join it needs enough for the sides to
// cross.
fn rows_owed(doodle: Doodle, span: Int) -> Size {
  left = doodle.left_of_join(span) else return 0
  has_room = doodle.lines[span].steps() >= shortest_plait
  if has_room and doodle.plaiting.braids_tight_joins {
    rows_to_cross(doodle.shares.counts[left])
  } else {
    0
  }
}

pub fn Layout.half_width(self, span: Int) -> F64 {
  F64(@weave.braids[span].count) * lane_width / 2.0
}

// Where a spot is seen, in the middle of its braid.
pub fn Layout.point_at(self, spot: Spot) -> Point { @spines[spot.span].poses[spot.index].at }

// Where a dog's collar is.
pub fn Layout.place_of(self, leash: Leash) -> Point? {
  @spines[try @doodle.span_of(leash)].end().at
}

// A dog that's lower on the page is nearer, so it's in front.
pub fn Layout.dogs_back_to_front(self) -> List<Leash> {
  @doodle.dogs().sorted_by(leash => @place_of(leash)?.y else 0.0)
}
