// The doodles that have been put by, newest first.

pub const shelf_size = 5

// Puts a doodle at the front. The one that takes its place on the page never falls off the end, so
// that opening the oldest of five leaves six.
pub fn put_by<T: Equal + Copy>(shelf: [T], doodle: T, opened: T) -> List<T> {
  spec others = shelf.filter(it => it != doodle)
  spec staying = min(others.size, shelf_size - 1)
  claim result.size > staying
    and identical(result[0], doodle)
    and identical(result[1..staying + 1], others[..staying])
  claim result.size <= shelf_size + 1 and every it in result[staying + 1..] { it == opened }
  claim every it in result[1..] { it != doodle }

  // Nothing is lost before five newer ones have been put by, and nor is the one that's opened.
  claim every at, it in shelf {
    if at < shelf_size - 1 or it == opened { it == doodle or result.has(it) }
  }

  rest = shelf.filter(it => it != doodle)
  count = min(rest.size, shelf_size - 1)
  var kept = [doodle].list() + rest[..count].list()
  if rest[count..].has(opened) { kept.push(opened) }
  kept
}

expect put_by([5, 4, 3, 2, 1], 6, 0) == [6, 5, 4, 3, 2]
expect put_by([5, 4, 3, 2, 1], 1, 0) == [1, 5, 4, 3, 2]
expect put_by([5, 4, 3, 2, 1], 6, 3) == [6, 5, 4, 3, 2]
expect put_by([5, 4, 3, 2, 1], 6, 1) == [6, 5, 4, 3, 2, 1]
expect put_by([6, 5, 4, 3, 2, 1], 1, 0) == [1, 6, 5, 4, 3]
