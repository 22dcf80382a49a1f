// Which of the earlier doodles are kept. They're known by their places in the list, newest first.

const shelf_size = 5

// The places of those that stay behind a doodle that's put at the front. `twin` is where that one
// already was. `opened` is the one that has taken its place on the page, which never falls off the
// end, so opening the oldest of five leaves six.
pub fn staying(size: Size, twin: Int?, opened: Int?) -> List<Int> {
  claim every at in result { 0 <= at < size and at != twin }
  claim every later in 1..result.size { result[later - 1] < result[later] }
  claim every at in 0..size {
    result.has(at) == (at != twin and (newer_than(at, twin) < shelf_size or at == opened))
  }

  // A doodle that's already there pushes none of five out, and a new one only the fifth.
  claim every at in 0..min(size, 5) {
    result.has(at) or at == twin or (at == 4 and not (twin is some(place) and 0 <= place < 5))
  }

  var places = List<Int>()
  for at in 0..size {
    invariant min(places.size + 1, shelf_size) == min(newer_than(at, twin), shelf_size)

    if at != twin and (places.size + 1 < shelf_size or at == opened) { places.push(at) }
  }

  places
}

spec fn newer_than(at: Int, twin: Int?) -> Int {
  if twin is some(place) and 0 <= place < at { at } else { at + 1 }
}

expect staying(5, none, none) == [0, 1, 2, 3]
expect staying(5, 1, none) == [0, 2, 3, 4]
expect staying(5, none, 2) == [0, 1, 2, 3]
expect staying(5, none, 4) == [0, 1, 2, 3, 4]
expect staying(6, 5, none) == [0, 1, 2, 3]
