type Number = Int where 0 <= it < 5

fn place(order: [Int], patch: Int) -> Int { order.find(patch) else panic("a patch is left out") }

fn keeps(order: [Int], fixed: [Pair]) -> Bool {
  fixed.all(pair => place(order, pair.under) < place(order, pair.over))
}

fn splits_no_seam(order: [Int], straddles: [Straddle]) -> Bool {
  straddles.all(it => {
    at = place(order, it.patch)
    (at < place(order, it.seam.0)) == (at < place(order, it.seam.1))
  })
}

fn all_orders(count: Int) -> List<List<Int>> {
  if count == 0 { return [[]] }
  all_orders(count - 1).flat_map(order => {
    List.filled_by(count, at => order[..at].list() + [count - 1] + order[at..].list())
  })
}

test "patches keep the order of their numbers unless one would split a seam" {
  expect stacked(4, [], [Straddle { patch: 3, seam: (0, 2) }]) == [0, 1, 2, 3]
  expect stacked(0, [], []) == []
}

test "a patch that would split a seam goes over both sides of it" {
  expect stacked(3, [Pair { under: 0, over: 1 }], [Straddle { patch: 1, seam: (0, 2) }])
    == [0, 2, 1]
}

test "an order is found where an early choice has to be taken back" {
  straddles = [(4, 1, 0), (1, 2, 3), (3, 4, 0), (0, 3, 1), (0, 1, 4), (2, 3, 0)].map(
    ((patch, b, c)) => Straddle { patch, seam: (b, c) }
  )
  expect splits_no_seam(stacked(5, [Pair { under: 2, over: 3 }], straddles), straddles)
}

test "every patch is painted once, and no seam is split if any order would avoid that" (
  pairs: List<(Number, Number)>,
  triples: List<(Number, Number, Number)>,
) {
  fixed = pairs.filter(((a, b)) => b == a + 1).map(((under, over)) => Pair { under, over })
  straddles = triples
    .filter(((a, b, c)) => a != b and a != c and b != c)
    .map(((patch, b, c)) => Straddle { patch, seam: (b, c) })

  order = stacked(5, fixed, straddles)
  expect order.sorted() == [0, 1, 2, 3, 4] and keeps(order, fixed)
  expect splits_no_seam(order, straddles)
    == all_orders(5).any(it => keeps(it, fixed) and splits_no_seam(it, straddles))
}
