import random

import ../geometry/line { Line }
import ../geometry/steering { walk_to }
import ../testing/doodles {
  bent_trunk, points_of, span_to, stroke, the_line, with_mochi, with_the_loop,
}
import ../testing/drags { dragged }
import ../testing/tangles { tangle }
import ./draft { Anchor }
import ./handles { handles_of }
import ./lanes { reach_of }
import ./restoring { restore }
import ./rows { is_too_tight }

fn comes_within(layout: Layout, reach: F64, x: F64, y: F64) -> Bool {
  layout.spines.any(spine => spine.passes_within(reach, Point { x, y }))
}

// The furthest that a dog or a junction is seen to move.
fn most_moved(drag: Drag) -> F64 {
  var most = 0.0
  for span, spine in drag.shape.spines {
    most = max(most, spine.end().at.distance_to(drag.before.spines[span].end().at))
  }

  most
}

test "a stretch follows the pointer, its ends stay put, and it's plaited to suit" {
  drag = dragged(with_mochi(), [(650, 330), (650, 480)])
  expect drag.snag is none
    and comes_within(drag.shape, 5.0, 650.0, 480.0)
    and most_moved(drag) < 1.0
  span = drag.shape.weave.braids.find_where(it => it.count == 3) else panic("there's no plait")
  expect drag.shape.weave.braids[span].rows() > drag.before.weave.braids[span].rows() + 5
}

test "a dog stays where it's seen when its short leash is bent into a long one" {
  wide = stroke(bent_trunk(11, []), [(400, 430), (450, 300)]).doodle
  leash = Layout.of(wide).spines[span_to(wide, :sky)]
  Point { x, y } = leash.pose_at(0.6).at
  from = (x.to_int_clamped(), y.to_int_clamped())
  drag = dragged(wide, [from, (from.0 + 150, from.1 - 100)])
  expect drag.snag is none and most_moved(drag) < 2.0
  expect comes_within(drag.shape, 6.0, x + 150.0, y - 100.0)
}

test "a drag that goes too far and comes back is as if it had gone straight there" {
  straight = dragged(with_the_loop(), [(451, 146), (470, 100)])
  roundabout = dragged(with_the_loop(), [(451, 146), (1200, 690), (0, 330), (470, 100)])
  expect roundabout.snag is none and roundabout.shape.doodle == straight.shape.doodle
  expect dragged(with_the_loop(), [(451, 146), (500, 50), (451, 146)]).shape.doodle
    == with_the_loop()
}

test "a short stretch stops before it turns too tightly, and keeps its last good shape" {
  drag = dragged(with_the_loop(), [(220, 330), (220, 336), (220, 500)])
  expect drag.snag == :bunches and drag.shape.doodle != with_the_loop()
  expect drag.shape.spines[0].poses.all(pose => pose.at.y < 360.0)
}

test "a stretch stops before it curls" {
  hooked = stroke(Doodle.blank(:wide), [(170, 330), (800, 330), (800, 530), (300, 530)]).doodle
  expect dragged(hooked, [(600, 530), (600, 200)]).snag == :curls
}

test "a curl that was drawn blocks no drag, even of the curl itself" {
  corners = [(170, 330), (700, 330), (700, 100), (450, 100), (450, 600), (1200, 600)]
  curled = stroke(Doodle.blank(:wide), corners).doodle
  way = each([(800, 600), (800, 500)], [(700, 210), (820, 180)])
  expect dragged(curled, way).snag is none
}

fn leash_of(drag: Drag, leash: Leash) -> Line {
  drag.shape.spines[span_to(drag.shape.doodle, leash)]
}

test "a dog that's dragged back along a winding leash takes it up, and the rest keeps its shape" {
  way = [(300, 330), (350, 100), (550, 100), (550, 250), (750, 250), (750, 80), (950, 80)]
  drag = dragged(stroke(the_line(), way).doodle, way[2..].reversed())
  drawn = drag.before.spines[span_to(drag.before.doodle, :green)]
  expect drag.snag is none and leash_of(drag, :green).length() < 500.0
  expect leash_of(drag, :green).poses.all(pose => drawn.passes_within(25.0, pose.at))
}

test "a dog can be taken round behind its fork" {
  (x, y) = each((800, 150), (700, 450), (900, 620))
  drag = dragged(the_line(), [(1098, 330), (x, y)])
  expect drag.snag is none
  expect leash_of(drag, :red).end().at.distance_to(Point { x: F64(x), y: F64(y) }) < 2.0
}

test "a dog that's dragged straight back stops short of its fork" {
  drag = dragged(the_line(), [(1098, 330), (each(960, 700), each(330, 334))])
  expect drag.snag == :too_short and leash_of(drag, :red).length() == 56.0
}

test "a dog that has the walker to itself can be dragged too" {
  alone = stroke(Doodle.blank(:wide), [(170, 330), (300, 330)]).doodle
  expect comes_within(dragged(alone, [(298, 330), (600, 500)]).shape, 6.0, 600.0, 500.0)
}

test "a join that's dragged along its braid stops at the same place, by one move or by many" {
  moves = List.filled_by(37, it => (640 + it * 10, 330))
  drag = dragged(with_the_loop(), each(moves, [(642, 330), (1000, 330)].list()))
  expect drag.snag == :no_room_to_plait and 875.0 < drag.shape.spines[3].start().at.x < 890.0
  expect drag.shape.spines[1].poses.all(pose => pose.at.y < 331.0 and pose.angle.abs() < 1.6)
}

test "a fork stops 40 short of the next, and short of the hand and of a dog" {
  drag = dragged(with_mochi(), [(370, 330), (1000, 330)])
  expect drag.snag == :crowds and handles_of(drag.shape.doodle).size == 2
  expect 885.0 < drag.shape.doodle.lines[0].end().at.x <= 890.0
  expect dragged(the_line(), [(938, 330), (100, 330)]).snag == :too_short

  // On the line, the outer dogs' leashes turn too tightly before the middle one is too short.
  expect dragged(the_line(), [(938, 330), (1200, 330)]).snag == :bunches
  var pair = stroke(Doodle.blank(:wide), [(170, 330), (380, 330)]).doodle
  for corners in [[(380, 330), (900, 330)], [(600, 330), (1100, 600)]] {
    pair = stroke(pair, corners).doodle
  }

  at_a_dog = dragged(pair, [(610, 330), (1200, 330)])
  expect at_a_dog.snag == :too_short and leash_of(at_a_dog, :red).length() == 56.0
}

test "a loop whose fork and join share a handle moves with it, in one piece" {
  trunk = the_line().lines[0].poses
  teardrop = walk_to(trunk[40], points_of([(650, 150), (500, 50), (350, 150)]), trunk[43])
  (fork, join) = (Spot { span: 0, index: 40 }, Spot { span: 0, index: 43 })
  looped = the_line()
    .with_link(Anchor { spot: fork, side: :left }, teardrop, Anchor { spot: join, side: :left })
  drag = dragged(looped, [(502, 330), (560, 420)])
  expect drag.snag is none and drag.shape.doodle.lines[1].steps() == teardrop.steps()
  expect restore(drag.shape.doodle.to_save()) == drag.shape.doodle
}

test "a braid that's already bunched up blocks no drag, even of itself" {
  set_time_limit(120s)
  var rng = random.new(1155)
  layout = Layout.of(tangle(50, edit rng))
  expect is_too_tight(layout.spines[3], reach_of(12)) and layout.weave.braids[3].count == 12

  // This way eases its turn, though not by enough to mend it.
  handles = handles_of(layout.doodle).filter(it => it.has_start_of(layout.doodle, 3))
  drag = Drag(layout, :handle(handles[0])).moved_to(Point { x: 0.5, y: 0.5 })
  expect drag.snag is none and is_too_tight(drag.shape.spines[3], reach_of(12))
  for leash in layout.doodle.dogs() {
    span = span_to(layout.doodle, leash)
    end = layout.spines[span].end()
    held = Drag(layout, :dog(leash, Spot { span, index: layout.spines[span].steps() }))
    expect held.moved_to(end.ahead(20.0) - end.at).snag != :bunches
  }
}
