// Branches that rejoin braid together before they part. These tests look for crossings in the
// curves that are drawn.
import ../doodle/doodle { Doodle }
import ../doodle/layout { Layout }
import ../doodle/sample { sample }
import ../doodle/sheet { Sheet }
import ../doodle/strokes { stroke, the_line }
import ../geometry/point { Point }
import ./cord { cords_of, crossings }

// The counts of a join's two sides, and how often their strands cross before the next junction.
data Join { span: Int, left: Int, right: Int, crossings: Int }

fn joins_of(doodle: Doodle) -> List<Join> {
  layout = Layout.of(doodle)
  var joins = List<Join>()
  for side, ending in doodle.endings() {
    :join(span, :left) = ending else continue
    from_left = layout.weave.braids[side].last()
    cords = cords_of(layout, span)
    (left, right) =
      (cords.filter(it => from_left.has(it.leash)), cords.filter(it => not from_left.has(it.leash)))
    joins.push(Join {
      span,
      left: left.size,
      right: right.size,
      crossings: left.sum(one => right.sum(other => crossings(one, other).size)),
    })
  }

  joins
}

test "a loop that rejoins just before a fork braids before it gets there" {
  doodle = stroke(the_line(), [(400, 330), (480, 150), (760, 150), (860, 330)]).doodle
  [join] = joins_of(doodle) else panic("there isn't just one join")
  expect [join.left, join.right].sorted() == [1, 2] and join.crossings >= 1
}

test "a branch that leaves just after a join lets its sides cross first" {
  looped = stroke(the_line(), [(300, 330), (380, 150), (520, 150), (600, 330)]).doodle
  doodle = stroke(looped, [(700, 330), (760, 600)]).doodle
  mochi = Layout.of(doodle).place_of(:green) else panic("Mochi is missing")
  expect mochi.distance_to(Point { x: 760.0, y: 600.0 }) < 16.0
  [join] = joins_of(doodle) else panic("there isn't just one join")
  expect join.left == 2 and join.right == 2 and join.crossings >= 1
}

test "each strand of the sample crosses at least twice between its join and the next fork" {
  doodle = sample(each(Sheet.wide, Sheet.tall))
  [join] = joins_of(doodle) else panic("there isn't just one join")
  cords = cords_of(Layout.of(doodle), join.span)
  expect join.crossings >= 2
  for cord in cords {
    expect cords.filter(it => it.leash != cord.leash).sum(it => crossings(cord, it).size) >= 2
  }
}
