test "a trunk that forks, joins again and forks to two dogs is a network" {
  endings: List<Ending> = [
    :fork(1, 2),
    :join(3, :left),
    :join(3, :right),
    :fork(4, 5),
    :dog(:red),
    :dog(:blue),
  ]
  expect Network.of(endings) is not none
}

test "a blank page is a network" { expect Network.of([]) is not none }

test "a span can't lead back toward the hand, or to a span that isn't there" {
  expect Network.of([:fork(1, 2), :fork(0, 3), :dog(:red), :dog(:blue)]) is none
  expect Network.of([:fork(1, 2), :dog(:red)]) is none
}

test "every span is reached from the hand, in just one way" {
  expect Network.of([:dog(:red), :dog(:blue)]) is none
  expect Network.of([:fork(1, 2), :fork(2, 3), :dog(:red), :dog(:blue)]) is none
}

test "a join takes one span on each side" {
  expect Network.of([:join(1, :left), :dog(:red)]) is none
  expect Network.of([:fork(1, 2), :join(3, :left), :join(3, :left), :dog(:red)]) is none
}

test "two dogs can't share a leash" {
  expect Network.of([:fork(1, 2), :dog(:red), :dog(:red)]) is none
}
