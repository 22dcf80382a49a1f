// How many strands each span gets. A dog needs one, a fork needs what its branches need, and the
// only choice is how to divide the strands of a join between the two spans that bring them.
import ./leash { Leash, leash_count }
import ./network { Ending, Network, is_sound }
import ./routing

pub type Shares { pub readonly network: Network, pub readonly counts: List<Int> }
  claim is_fair(@network.endings, @counts)

// Returns none if a span would be left without a strand.
pub fn share(network: Network) -> Shares? {
  claim if result is some(shares) { shares.network == network }

  counts = routing.route_dogs(network)
  if is_fair(network.endings, counts) { Shares { network, counts } } else { none }
}

pub fn Shares.with_swap(self, one: Leash, other: Leash) -> Shares {
  Shares { network: @network.with_swap(one, other), counts: @counts }
}

pub fn is_fair(endings: [Ending], counts: [Int]) -> Bool {
  proved require is_sound(endings)

  counts.size == endings.size
    and counts.all(count => 1 <= count <= leash_count)
    and every span in 0..endings.size { is_balanced(endings, counts, span) }
}

fn is_balanced(endings: [Ending], counts: [Int], span: Int) -> Bool {
  require 0 <= span < endings.size and counts.size == endings.size

  match endings[span] {
    :dog(_) => counts[span] == 1
    :fork(left, right) => counts[span] == counts[left] + counts[right]
    :join(into, side) => every partner in 0..endings.size {
      endings[partner] != :join(into, side.opposite())
        or counts[span] + counts[partner] == counts[into]
    }
  }
}
