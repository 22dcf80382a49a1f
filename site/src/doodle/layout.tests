import ../geometry/steering { walk }
import ../testing/doodles { collar_of }
import ./draft { Anchor, Spot }

const origin = point.Pose { at: Point {}, angle: 0.0 }

// A trunk along the x axis, with a branch going down from each of these places on it.
fn comb(places: [Int]) -> Layout {
  var doodle = Doodle.with_trunk(:wide, walk(origin, [Point { x: 800.0 }])) catch _ {
    panic("refused")
  }

  for index in places {
    start = doodle.lines[0].poses[index]
    line = walk(start, [start.ahead(60.0) + Point { y: 400.0 }])
    from = Anchor { spot: Spot { span: 0, index }, side: :right }
    doodle = doodle.with_branch(from, line) catch _ { panic("refused") }
  }

  Layout.of(doodle)
}

test "a fork's arms lie side by side, and just fill the width of its stem" {
  layout = comb([60, 56, 52, 20])
  for span, ending in layout.doodle.endings() {
    :fork(left, right) = ending else continue
    (stem, width) = (layout.spines[span].end(), layout.half_width(span))
    left_edge = layout.spines[left].start().beside(-layout.half_width(left))
    right_edge = layout.spines[right].start().beside(layout.half_width(right))
    expect left_edge.distance_to(stem.beside(-width)) < 0.001
    expect right_edge.distance_to(stem.beside(width)) < 0.001
  }
}

test "the hand and a dog on a long leash stay where they were drawn" {
  layout = comb([60, 4])
  expect layout.spines[0].start().at == Point {}
  expect collar_of(layout, :red).distance_to(Point { x: 800.0 }) < 0.001
  expect layout.place_of(:pink) is none
}
