// Helpers that make networks for tests.
import ../rules/leash { Leash }
import ../rules/network { Ending, Network, Side }

pub fn network_of(endings: [Ending]) -> Network {
  Network.of(endings) else panic("the test's network isn't sound")
}

// A step in growing a network from the hand. The numbers choose among the ends that are open.
pub type Growth = fork(end: u8) | join(left: u8, right: u8)

// Any network can be grown in this way. Each end that's left open gets a dog.
pub fn grown(steps: [Growth]) -> Network {
  var endings: List<Ending> = [:dog(:red)], open: List<Int> = [0]
  for step in steps {
    next = endings.size
    match step {
      :join(left, right) if open.size >= 2 => {
        endings[open.remove(left % open.size)] = :join(next, Side.left)
        endings[open.remove(right % open.size)] = :join(next, Side.right)
        open.push(next)
        endings.push(:dog(:red))
      }
      :fork(end) | :join(end, _) => if open.size < Leash.all.size {
        endings[open.remove(end % open.size)] = :fork(next, next + 1)
        open.extend([next, next + 1])
        endings.extend([:dog(:red), :dog(:red)])
      }
    }
  }

  for at, span in open { endings[span] = :dog(Leash.all[at]) }
  network_of(endings)
}

// A loop, and then a fork for each dog but the first.
pub fn loop_before(dogs: Int) -> Network {
  var endings: List<Ending> = [:fork(1, 2), :join(3, :left), :join(3, :right)]
  for leash in Leash.all[1..dogs] {
    endings.extend([:fork(endings.size + 1, endings.size + 2), :dog(leash)])
  }

  endings.push(:dog(:red))
  network_of(endings)
}
