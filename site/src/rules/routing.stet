// Finds a way from the hand for each dog's strand. This is a flow of least cost: the dogs are
// served one by one, each by the cheapest way, which may move an earlier strand aside. Nothing here
// is trusted, since sharing.stet checks the answer.
import ./network { Network }

// A span as an arrow between two places. The hand is place 0.
data Arrow { from: Int, to: Int, is_joining: Bool }

// The cheapest way that's known to a place, and the span by which it arrives.
data Way { cost: Int, span: Int, is_backward: Bool }

// Returns each span's count of strands. As few as possible are 0, and the two sides of each join
// are as even as they can be.
pub fn route_dogs(network: Network) -> List<Int> {
  arrows = arrows_of(network)
  var counts = List.filled(arrows.size, 0)
  for span, ending in network.endings {
    if ending is not :dog(_) { continue }
    ways = cheapest_ways(arrows, counts)
    var place = arrows[span].to
    while place != 0 {
      way = ways[place] else panic("every span is reached from the hand")
      counts[way.span] += if way.is_backward { -1 } else { 1 }
      place = if way.is_backward { arrows[way.span].to } else { arrows[way.span].from }
    }
  }

  counts
}

// The place at the end of a span is numbered one higher than the span. Two spans that join end at
// the same place, which takes its number from the left one.
fn arrows_of(network: Network) -> List<Arrow> {
  endings = network.endings
  ends = List<Int>.filled_by(endings.size, span => match endings[span] {
    :join(into, _) => 1 + (endings.find(:join(into, :left)) else panic("a join has two sides"))
    else => 1 + span
  })

  List.filled_by(endings.size, span => {
    feeder = endings.find_where(ending => ending.leads_to(span))
    Arrow {
      from: feeder.map(it => ends[it]) else 0,
      to: ends[span],
      is_joining: endings[span] is :join(_, _),
    }
  })
}

// This is Bellman and Ford's search. To go backward along a span is to take a strand out of it.
fn cheapest_ways(arrows: [Arrow], counts: [Int]) -> List<Way?> {
  var ways = List<Way?>.filled(arrows.size + 1, none)
  ways[0] = Way { cost: 0, span: 0, is_backward: false }
  loop {
    before = copy ways
    for span, arrow in arrows {
      if ways[arrow.from]?.cost is some(cost) {
        way = Way { cost: cost + price(arrow, counts[span] + 1), span, is_backward: false }
        keep_cheaper(edit ways[arrow.to], way)
      }

      if counts[span] > 0 and ways[arrow.to]?.cost is some(cost) {
        way = Way { cost: cost - price(arrow, counts[span]), span, is_backward: true }
        keep_cheaper(edit ways[arrow.from], way)
      }
    }

    if ways == before { return ways }
  }
}

fn keep_cheaper(edit known: Way?, found: Way) {
  if known is none or found.cost < (known?.cost else 0) { known = found }
}

// What a span's nth strand costs. The first earns a reward that outweighs everything else, so no
// span stays empty if that can be helped. Into a join, each later one costs more, which evens out
// the two sides.
fn price(arrow: Arrow, nth: Int) -> Int {
  if nth == 1 { return -1_000_000_000 }
  if arrow.is_joining { 2 * nth - 1 } else { 0 }
}

// Whether a strand could be spared for a new span from the middle of one span to the middle of
// another. To make up for that strand, there has to be a way back from the join to the fork. Going
// along a span gives it one more strand, and going against it takes one out, which mustn't be its
// last.
pub fn can_spare(network: Network, counts: [Int], from: Int, to: Int) -> Bool {
  arrows = arrows_of(network)
  var is_reached = List.filled(arrows.size + 1, false)
  is_reached[arrows[to].to] = true
  loop {
    before = copy is_reached
    for span, arrow in arrows {
      if is_reached[arrow.from] { is_reached[arrow.to] = true }
      if is_reached[arrow.to] and counts[span] > 1 { is_reached[arrow.from] = true }
    }

    if is_reached == before { return is_reached[arrows[from].from] }
  }
}
