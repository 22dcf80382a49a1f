import ./point { Point }
import ./steering { walk }

fn line_through(corners: [(Int, Int)]) -> Line {
  walk(Pose { at: Point {}, angle: 0.0 }, corners.map(((x, y)) => Point { x: F64(x), y: F64(y) }))
}

test "a line that comes round to cross itself has gained a curl, and a hairpin hasn't" {
  straight = line_through([(900, 0)])
  expect not adds_a_curl(straight, line_through([(900, 0), (900, 150), (100, 150)]))
  expect adds_a_curl(straight, line_through([(900, 0), (900, 150), (100, -100)]))
}

test "a spiral is a curl, though it crosses nothing" {
  spiral = line_through([(600, 0), (600, 400), (100, 400), (100, 150), (400, 150)])
  expect loops_in(spiral) == 0 and adds_a_curl(line_through([(900, 0)]), spiral)
}

test "a curl that was there isn't added, but a second one is" {
  once = [(400, 0), (400, 200), (200, 200), (200, -200), (1000, -200)].list()
  moved = [(450, 0), (450, 250), (200, 250), (200, -200), (1000, -100)]
  expect not adds_a_curl(line_through(once), line_through(moved))
  expect adds_a_curl(line_through(once), line_through(once + [(1000, -400), (800, -400), (800, 0)]))
}
