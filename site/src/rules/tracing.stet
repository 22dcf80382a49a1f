// The proof that every strand can be traced from hand to dog. Nothing here is compiled.
import ./leash { Leash }
import ./plait { next_lane }
import ./weave { Weave }

spec fn is_on_a_strand(weave: Weave, span: Int, row: Int, lane: Int) -> Bool {
  0 <= span < weave.braids.size
    and 0 <= row <= weave.braids[span].rows()
    and 0 <= lane < weave.braids[span].count
}

// Follows a strand as a finger would, by where it lies and never by its color, and returns the
// leash that belongs to the dog it comes to.
spec fn dog_reached(weave: Weave, span: Int, row: Int, lane: Int) -> Leash {
  decreases (weave.braids.size - span, weave.braids[span].rows() - row)
  require is_on_a_strand(weave, span, row, lane)

  braid = weave.braids[span]
  if row < braid.rows() {
    return dog_reached(weave, span, row + 1, next_lane(braid.count, row, lane))
  }

  match weave.network.endings[span] {
    :dog(leash) => leash
    :fork(left, _) if lane < weave.braids[left].count => dog_reached(weave, left, 0, lane)
    :fork(left, right) => dog_reached(weave, right, 0, lane - weave.braids[left].count)
    :join(into, :left) => dog_reached(weave, into, 0, lane)
    :join(into, :right) =>
      dog_reached(weave, into, 0, weave.braids[into].count - braid.count + lane)
  }
}

// Wherever you put your finger on a strand, it leads to a dog, and its color there is that dog's.
// So no strand stops short, and none changes color on the way.
pub proof fn strands_lead_to_their_dogs(weave: Weave, span: Int, row: Int, lane: Int) {
  require is_on_a_strand(weave, span, row, lane)
  claim dog_reached(weave, span, row, lane) == weave.braids[span].lineups[row][lane]
}

// When two dogs swap places and the plaits stay the same, their two strands swap colors from end to
// end, and no other strand changes.
pub proof fn colors_follow_a_swap(
  before: Weave,
  after: Weave,
  one: Leash,
  other: Leash,
  span: Int,
  row: Int,
  lane: Int,
) {
  require after.network == before.network.with_swap(one, other)
  require every at, braid in before.braids {
    after.braids[at].count == braid.count and after.braids[at].rows() == braid.rows()
  }

  require is_on_a_strand(before, span, row, lane)
  claim after.braids[span].lineups[row][lane]
    == before.braids[span].lineups[row][lane].swapped(one, other)
  decreases (before.braids.size - span, before.braids[span].rows() - row)

  braid = before.braids[span]
  if row < braid.rows() {
    colors_follow_a_swap(
      before,
      after,
      one,
      other,
      span,
      row + 1,
      next_lane(braid.count, row, lane),
    )
    return
  }

  match before.network.endings[span] {
    :dog(_) => {}
    :fork(left, _) if lane < before.braids[left].count =>
      colors_follow_a_swap(before, after, one, other, left, 0, lane)
    :fork(left, right) =>
      colors_follow_a_swap(before, after, one, other, right, 0, lane - before.braids[left].count)
    :join(into, :left) => colors_follow_a_swap(before, after, one, other, into, 0, lane)
    :join(into, :right) => colors_follow_a_swap(
      before,
      after,
      one,
      other,
      into,
      0,
      before.braids[into].count - braid.count + lane,
    )
  }
}

// Every strand, anywhere, has a color that's in the hand. So none starts from nowhere, and no dog
// is loose. The proof follows the strand backward, a row or a junction at a time.
pub proof fn strands_come_from_the_hand(weave: Weave, span: Int, row: Int, lane: Int) {
  require is_on_a_strand(weave, span, row, lane)
  claim weave.braids[0].first().has(weave.braids[span].lineups[row][lane])
  decreases (span, row)

  if row > 0 {
    before = next_lane(weave.braids[span].count, row - 1, lane)

    // A row only swaps strands in pairs, so it leads backward just as it leads forward.
    prove next_lane(weave.braids[span].count, row - 1, before) == lane
    strands_come_from_the_hand(weave, span, row - 1, before)
  } else if span > 0 {
    (feeder, feeder_lane) = fed_by(weave, span, lane)
    strands_come_from_the_hand(weave, feeder, weave.braids[feeder].rows(), feeder_lane)
  }
}

// The span and the lane from which a strand comes into a span.
spec fn fed_by(weave: Weave, span: Int, lane: Int) -> (Int, Int) {
  require span > 0 and is_on_a_strand(weave, span, 0, lane)
  claim 0 <= result.0 < span and 0 <= result.1 < weave.braids[result.0].count
  claim weave.braids[result.0].last()[result.1] == weave.braids[span].first()[lane]

  endings = weave.network.endings
  feeder = endings.find_where(ending => ending.leads_to(span)) else 0
  match endings[feeder] {
    :fork(left, _) => (feeder, if span == left { lane } else { weave.braids[left].count + lane })
    else => {
      left = endings.find(:join(span, :left)) else 0
      right = endings.find(:join(span, :right)) else 0
      on_left = weave.braids[left].count
      if lane < on_left { (left, lane) } else { (right, lane - on_left) }
    }
  }
}
