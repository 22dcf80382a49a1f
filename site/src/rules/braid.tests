import ./plait { Plait, level }

test "three strands make the plait that's used for hair" {
  braid = Braid.ending_with([:red, :blue, :green], 3)
  expect braid.lineups
    == [[:green, :blue, :red], [:blue, :green, :red], [:blue, :red, :green], [:red, :blue, :green]]
  expect braid.lanes_of(:green) == [0, 1, 2, 2]
  expect braid.lanes_of(:pink) is none

  // The outer strands take turns to go over the middle one.
  expect [level(3, 0, 0), level(3, 0, 1), level(3, 0, 2)] == [:over, :under, :alone]
  expect [level(3, 1, 0), level(3, 1, 1), level(3, 1, 2)] == [:alone, :under, :over]
}

test "every plait holds together, since each of its strands goes both over and under" {
  count = each(2..=12)
  braid = Braid.ending_with(Leash.all[..count], 2 * count)
  for leash in braid.first() {
    lanes = braid.lanes_of(leash) else panic("the leash is in the braid")
    levels = List.filled_by(braid.rows(), row => level(count, row, lanes[row]))
    expect levels.has(:over) and levels.has(:under)
  }
}

test "each count has a plait of its own" {
  expect Set.of(Plait.all.map(it => Text(it.title))).size == 12
}
