import ../testing/grown_networks { Growth, grown, network_of }
import ./sharing { share }

fn woven(network: Network, rows: [Size]) -> Weave {
  weave(share(network) else panic("there are enough strands"), rows)
}

test "a loop's sides take the strands as they come, and give them back side by side" {
  network = network_of([
    :fork(1, 2),
    :join(3, :left),
    :join(3, :right),
    :fork(4, 5),
    :dog(:red),
    :dog(:blue),
  ])

  // One row of the twist after the loop swaps the two strands, and the trunk's three rows don't.
  loop_weave = woven(network, [3, 5, 5, 1, 4, 4])
  firsts = loop_weave.braids.map(braid => braid.first().list())
  expect firsts == [[:blue, :red], [:blue], [:red], [:blue, :red], [:red], [:blue]]
  expect loop_weave.route_of(:red) == [0, 2, 3, 4]
  expect loop_weave.route_of(:blue) == [0, 1, 3, 5]
  expect loop_weave.route_of(:pink) == []
}

test "each leash is one unbroken strand from the hand to its dog, and is nowhere else" (
  steps: List<Growth>,
  lengths: [u8; 7],
) {
  network = grown(steps)
  shares = share(network) else return
  whole = weave(shares, List.filled_by(shares.counts.size, span => Size(lengths[span % 7] % 30)))
  for leash in Leash.all {
    route = whole.route_of(leash)
    if not network.endings.has(:dog(leash)) {
      expect route == []
      continue
    }

    expect route[0] == 0 and network.endings[route[route.size - 1]] == :dog(leash)
    expect every at in 1..route.size { network.endings[route[at - 1]].leads_to(route[at]) }
    expect route.all(span => whole.braids[span].first().count(it => it == leash) == 1)
  }
}
