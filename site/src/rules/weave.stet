// Every strand of a doodle, from the hand to the dogs.
import ./braid { Braid }
import ./leash { Leash }
import ./network { Ending, Network }
import ./sharing { Shares }
import ./uniqueness { carries, is_one_way_to_its_dog }

pub type Weave { pub readonly network: Network, pub readonly braids: List<Braid> }
  claim @braids.size == @network.endings.size
  claim every span in 0..@braids.size { is_spliced(@network.endings, @braids, span) }

// The strands that leave a junction are those that came into it, with the same colors and in the
// same order. A span that ends at a dog has that dog's leash and no other.
spec fn is_spliced(endings: [Ending], braids: [Braid], span: Int) -> Bool {
  arriving = braids[span].last()
  match endings[span] {
    :dog(leash) => arriving == [leash]
    :fork(left, right) => arriving == braids[left].first() + braids[right].first()
    :join(into, :left) => every right in 0..endings.size {
      if endings[right] == :join(into, :right) {
        arriving + braids[right].last() == braids[into].first()
      }
    }
    :join(_, :right) => true
  }
}

// Weaves backward from the dogs, so each span only has to deliver what the next ones begin with.
// That way no plait is ever interrupted to sort its strands, and each dog keeps its color.
pub fn weave(shares: Shares, rows: [Size]) -> Weave {
  require rows.size == shares.counts.size
  claim result.network == shares.network
  claim every span, braid in result.braids {
    braid.count == shares.counts[span] and braid.rows() == rows[span]
  }

  endings = shares.network.endings
  var braids = List.filled(endings.size, Braid.ending_with([:red], 0))
  for span in reverse 0..endings.size {
    invariant every done in span + 1..endings.size {
      braids[done].count == shares.counts[done]
        and braids[done].rows() == rows[done]
        and braids[done].last() == wanted(endings[done], shares.counts[done], braids)
    }

    braids[span] = Braid.ending_with(wanted(endings[span], shares.counts[span], braids), rows[span])
  }

  Weave { network: shares.network, braids }
}

// The strands that a span has to deliver at its end.
fn wanted(ending: Ending, count: Int, braids: [Braid]) -> List<Leash> {
  match ending {
    :dog(leash) => [leash]
    :fork(left, right) => braids[left].first() + braids[right].first()
    :join(into, :left) => braids[into].first()[..count].list()
    :join(into, :right) => braids[into].first()[braids[into].count - count..].list()
  }
}

// The spans that a leash runs through, in order from the hand to its dog.
pub fn Weave.route_of(self, leash: Leash) -> List<Int> {
  spec endings = @network.endings
  claim result.is_empty() == not endings.has(:dog(leash))
  claim if result.last() is some(last) { result[0] == 0 and endings[last] == :dog(leash) }
  claim every at in 1..result.size { endings[result[at - 1]].leads_to(result[at]) }

  // The route has every strand of that color, and no span that lacks one.
  claim every span: Int { result.has(span) == carries(self, span, leash) }

  var route = List<Int>()
  for span, braid in @braids {
    if braid.first().has(leash) { route.push(span) }
  }

  proof is_one_way_to_its_dog(self, leash, route)
  route
}
