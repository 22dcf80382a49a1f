import ../testing/grown_networks { Growth, grown, loop_before, network_of }

test "a branch gets a strand for each dog that it serves" {
  tree = network_of([:fork(1, 2), :dog(:red), :fork(3, 4), :dog(:blue), :dog(:pink)])
  expect share(tree)?.counts == [3, 1, 2, 1, 1]
}

test "the two sides of a loop share its strands evenly" {
  counts = share(loop_before(12))?.counts else panic("there are strands to spare")
  expect counts[..4] == [12, 6, 6, 12]
}

test "a loop needs two dogs beyond it" {
  expect share(loop_before(1)) is none
  expect share(loop_before(2))?.counts == [2, 1, 1, 2, 1, 1]
}

// The slow way: tries every division at every join, working back from the dogs.
fn all_sharings(endings: [Ending], counts: [Int], span: Int) -> List<List<Int>> {
  if span < 0 { return [counts.list()] }
  choices: List<Int> = match endings[span] {
    :dog(_) => [1]
    :fork(left, right) => [counts[left] + counts[right]]
    :join(into, _) => match endings[span + 1..].find_where(it => it.leads_to(into)) {
      some(later) => [counts[into] - counts[span + 1 + later]]
      none => List<Int>.filled_by(counts[into] - 1, n => n + 1)
    }
  }

  choices.flat_map(choice => {
    var tried = counts.list()
    tried[span] = choice
    all_sharings(endings, tried, span - 1)
  })
}

fn unevenness(network: Network, counts: [Int]) -> Int {
  var total = 0
  for span, ending in network.endings {
    if ending is :join(_, _) { total += counts[span] * counts[span] }
  }

  total
}

fn is_shared_as_the_slow_way_would(network: Network) -> Bool {
  size = network.endings.size
  sharings = all_sharings(network.endings, List.filled(size, 0), size - 1)
  best = sharings.map(counts => unevenness(network, counts)).min()
  share(network).map(shares => unevenness(network, shares.counts)) == best
}

test "a network is refused only if no sharing serves it, and otherwise gets the most even one" (
  steps: List<Growth>,
) {
  expect is_shared_as_the_slow_way_would(grown(steps[..min(steps.size, 16)]))
}

test "seven dogs beyond two joins in a row are shared evenly" {
  loops: List<Growth> = [:fork(0), :fork(0), :join(0, 0), :join(0, 0)]
  expect is_shared_as_the_slow_way_would(grown(loops + List.filled(6, Growth.fork(0))))
}
