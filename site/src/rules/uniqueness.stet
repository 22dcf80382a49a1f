// The proof that each color makes just one strand. Nothing here is compiled.
//
// Spans are numbered away from the hand, and a leash never jumps over a span that also has it. If
// it did, two strands of one color would have to meet at a join, or else end at two dogs.
import ./braid { Braid }
import ./leash { Leash }
import ./network { Side }
import ./plait { next_lane }
import ./tracing { strands_come_from_the_hand }
import ./weave { Weave }

pub spec fn carries(weave: Weave, span: Int, leash: Leash) -> Bool {
  0 <= span < weave.braids.size and weave.braids[span].first().has(leash)
}

// Whether a leash goes straight from one span into another.
spec fn passes(weave: Weave, from: Int, to: Int, leash: Leash) -> Bool {
  carries(weave, from, leash)
    and carries(weave, to, leash)
    and weave.network.endings[from].leads_to(to)
}

spec fn has_no_twins(lineup: [Leash]) -> Bool {
  every right in 0..lineup.size {
    every left in 0..right { lineup[left] != lineup[right] }
  }
}

// The hand holds exactly one leash for each dog, and no others.
pub proof fn the_hand_holds_a_leash_for_each_dog(weave: Weave, leash: Leash) {
  require weave.braids.size > 0
  claim weave.braids[0].first().count_of(leash) == Int(weave.network.endings.has(:dog(leash)))

  span_has_no_twins(weave, 0)
  hand_has_the_leashes_of_the_dogs(weave, leash)
}

// No two strands that lie side by side in a braid have the same color.
pub proof fn neighbors_differ(weave: Weave, span: Int, row: Int) {
  require 0 <= span < weave.braids.size and 0 <= row <= weave.braids[span].rows()
  claim has_no_twins(weave.braids[span].lineups[row])

  span_has_no_twins(weave, span)
  rows_are_alike(weave.braids[span], row)
}

// Taken in order, the spans that have a leash make one unbroken way from the hand to its dog.
pub proof fn is_one_way_to_its_dog(weave: Weave, leash: Leash, route: [Int]) {
  require every later in 0..route.size {
    every earlier in 0..later { route[earlier] < route[later] }
  }

  require every span: Int { route.has(span) == carries(weave, span, leash) }

  spec endings = weave.network.endings
  claim route.is_empty() == not endings.has(:dog(leash))
  claim if route.last() is some(last) { route[0] == 0 and endings[last] == :dog(leash) }
  claim every at in 1..route.size { endings[route[at - 1]].leads_to(route[at]) }

  hand_has_the_leashes_of_the_dogs(weave, leash)

  // If the last span didn't end at the dog, the leash would be in a later one too.
  if route.last() is some(last) and endings[last] != :dog(leash) {
    prove route.has(next_span(weave, last, leash))
  }

  prove every at in 1..route.size { endings[route[at - 1]].leads_to(route[at]) } by {
    next = next_span(weave, route[at - 1], leash)
    if route[at] < next {
      none_is_skipped(weave, route[at - 1], next, route[at], leash)
    }
  }
}

proof fn hand_has_the_leashes_of_the_dogs(weave: Weave, leash: Leash) {
  claim carries(weave, 0, leash) == weave.network.endings.has(:dog(leash))

  if carries(weave, 0, leash) { dog_is_ahead(weave, 0, leash) }
  if weave.network.endings.find(:dog(leash)) is some(span) {
    strands_come_from_the_hand(weave, span, weave.braids[span].rows(), 0)
  }
}

// Plaiting only reorders a span's strands.
proof fn rows_are_alike(braid: Braid, row: Int) {
  require 0 <= row <= braid.rows()
  claim every leash: Leash { braid.lineups[row].has(leash) == braid.first().has(leash) }
  claim has_no_twins(braid.lineups[row]) == has_no_twins(braid.first())
  decreases row

  if row > 0 {
    rows_are_alike(braid, row - 1)
    prove every lane in 0..braid.count {
      braid.lineups[row][lane] == braid.lineups[row - 1][next_lane(braid.count, row - 1, lane)]
    }
  }
}

// The weave only describes a join from its left side. This says the same of either side.
proof fn goes_into_its_join(weave: Weave, span: Int, into: Int, side: Side) {
  require weave.network.endings.get(span) == :join(into, side)

  spec (arriving, joined) = (weave.braids[span].last(), weave.braids[into].first())
  spec start = if side == :left { 0 } else { joined.size - arriving.size }
  claim arriving.size <= joined.size
  claim every lane, leash in arriving { joined[start + lane] == leash }

  partner = weave.network.endings.find(:join(into, side.opposite())) else 0
  (left, right) = if side == :left { (span, partner) } else { (partner, span) }
  prove weave.braids[left].last() + weave.braids[right].last() == joined
}

// The span that a leash goes into next.
spec fn next_span(weave: Weave, span: Int, leash: Leash) -> Int {
  require carries(weave, span, leash) and weave.network.endings[span] != :dog(leash)
  claim result > span and passes(weave, span, result, leash)

  proof rows_are_alike(weave.braids[span], weave.braids[span].rows())

  match weave.network.endings[span] {
    :dog(_) => span
    :fork(left, right) => if carries(weave, left, leash) { left } else { right }
    :join(into, side) => {
      proof goes_into_its_join(weave, span, into, side)
      into
    }
  }
}

proof fn dog_is_ahead(weave: Weave, span: Int, leash: Leash) {
  require carries(weave, span, leash)
  claim any last in span..weave.braids.size { weave.network.endings[last] == :dog(leash) }
  decreases weave.braids.size - span

  if weave.network.endings[span] != :dog(leash) {
    dog_is_ahead(weave, next_span(weave, span, leash), leash)
  }
}

// A leash that goes from one span to another is in no span that's numbered between them.
proof fn none_is_skipped(weave: Weave, from: Int, to: Int, between: Int, leash: Leash) {
  require passes(weave, from, to, leash) and from < between < to
  claim not carries(weave, between, leash)
  decreases weave.braids.size - between

  if not carries(weave, between, leash) { return }
  if weave.network.endings[between] == :dog(leash) {
    dog_is_ahead(weave, to, leash)
    return
  }

  next = next_span(weave, between, leash)
  if next < to {
    none_is_skipped(weave, from, to, next, leash)
  } else if next > to {
    none_is_skipped(weave, between, next, to, leash)
  } else {
    span_has_no_twins(weave, to)
    rows_are_alike(weave.braids[from], weave.braids[from].rows())
    rows_are_alike(weave.braids[between], weave.braids[between].rows())
  }
}

proof fn span_has_no_twins(weave: Weave, span: Int) {
  require 0 <= span < weave.braids.size
  claim has_no_twins(weave.braids[span].first())
  decreases weave.braids.size - span

  rows_are_alike(weave.braids[span], weave.braids[span].rows())
  match weave.network.endings[span] {
    :dog(_) => {}
    :fork(left, right) => {
      span_has_no_twins(weave, left)
      span_has_no_twins(weave, right)
      prove every leash: Leash {
        not (carries(weave, left, leash) and carries(weave, right, leash))
      } by {
        if passes(weave, span, max(left, right), leash) {
          none_is_skipped(weave, span, max(left, right), min(left, right), leash)
        }
      }
    }
    :join(into, side) => {
      span_has_no_twins(weave, into)
      goes_into_its_join(weave, span, into, side)
    }
  }
}
