// What the hand can still reach once a span has been cut.
import ./leash { Leash }
import ./network { Ending, Network }

// For each span, whether there's a way to it from the hand that doesn't go by the one that's cut.
pub fn reached_without(network: Network, cut: Int) -> List<Bool> {
  claim is_all_that_is_reached(network.endings, cut, result)

  endings = network.endings
  var reached = List<Bool>()
  for span in 0..endings.size {
    invariant reached.size == span
    invariant every done in 0..span { reached[done] == is_led_to(endings, cut, reached, done) }

    is_fed = span == 0
      or any earlier in 0..span { reached[earlier] and endings[earlier].leads_to(span) }
    reached.push(span != cut and is_fed)
  }

  reached
}

spec fn is_all_that_is_reached(endings: [Ending], cut: Int, reached: [Bool]) -> Bool {
  reached.size == endings.size
    and every span in 0..endings.size { reached[span] == is_led_to(endings, cut, reached, span) }
}

spec fn is_led_to(endings: [Ending], cut: Int, reached: [Bool], span: Int) -> Bool {
  span != cut
    and (span == 0
      or any earlier in 0..span { reached[earlier] and endings[earlier].leads_to(span) })
}

// The dogs that a cut sends home.
pub fn stranded_by(network: Network, cut: Int) -> List<Leash> {
  spec reachable = reached_without(network, cut)
  claim every span, ending in network.endings {
    if ending is :dog(leash) { result.has(leash) == not reachable[span] }
  }

  claim every leash in result { network.endings.has(:dog(leash)) }

  reached = reached_without(network, cut)
  Leash.all.filter(leash => network.endings.find(:dog(leash)) is some(span) and not reached[span])
}

// For each span, whether it's still on some way from the hand to a dog.
pub fn left_by(network: Network, cut: Int) -> List<Bool> {
  var is_left = reached_without(network, cut)
  for span, ending in reverse network.endings {
    is_left[span] = is_left[span] and match ending {
      :dog(_) => true
      :fork(left, right) => is_left[left] or is_left[right]
      :join(into, _) => is_left[into]
    }
  }

  is_left
}

// A way is the spans that someone walks along from the hand, without the one that's cut.
spec fn is_way(endings: [Ending], cut: Int, way: [Int]) -> Bool {
  way.size > 0
    and way[0] == 0
    and (every at in 0..way.size { 0 <= way[at] < endings.size and way[at] != cut })
    and every at in 1..way.size { endings[way[at - 1]].leads_to(way[at]) }
}

// No dog goes home while any way to it is left.
pub proof fn a_way_is_enough(network: Network, cut: Int, way: [Int], at: Int) {
  require is_way(network.endings, cut, way) and 0 <= at < way.size
  claim reached_without(network, cut)[way[at]]

  if at > 0 { a_way_is_enough(network, cut, way, at - 1) }
}

// And there's a way to each dog that stays.
pub spec fn way_to(network: Network, cut: Int, span: Int) -> [Int] {
  require 0 <= span < network.endings.size and reached_without(network, cut)[span]
  claim is_way(network.endings, cut, result) and result[result.size - 1] == span
  decreases span

  if span == 0 { return [0] }
  reached = reached_without(network, cut)
  earlier =
    range_list(0, span).first_where(it => reached[it] and network.endings[it].leads_to(span)) else 0
  way_to(network, cut, earlier) + [span]
}
