import ./strokes { Scribble, scribbled, stroke, three_dogs }

fn is_near(doodle: Doodle, leash: Leash, x: Int, y: Int) -> Bool {
  place = Layout.of(doodle).place_of(leash) else return false
  place.distance_to(Point { x: F64(x), y: F64(y) }) < 16.0
}

test "the first line is a plait of three, which frays to three dogs" {
  doodle = three_dogs()
  expect doodle.shares.counts[0] == 3 and doodle.dogs() == [:red, :blue, :yellow]
  expect is_near(doodle, :red, 1002, 330)
  expect is_near(doodle, :blue, 978, 234) and is_near(doodle, :yellow, 978, 426)
}

test "a first line that's too short to fray has one dog" {
  expect stroke(Doodle.blank(:wide), [(170, 330), (300, 330)]).doodle.dogs() == [:red]
}

test "a branch leaves on the side that it's drawn to, and its dog is where it ends" {
  up = stroke(three_dogs(), [(500, 330), (520, 80)])
  expect up.change == :branched(:green) and is_near(up.doodle, :green, 520, 80)
  expect up.doodle.endings()[0] == :fork(1, 2) and up.doodle.span_of(:green) == 1

  down = stroke(three_dogs(), [(500, 330), (520, 600)]).doodle
  :fork(_, right) = down.endings()[0] else panic("the trunk forks")
  expect down.span_of(:green) == right and down.shares.counts[..2] == [4, 3]
}

test "a stroke that runs along a braid forks where it leaves" {
  doodle = stroke(three_dogs(), [(250, 330), (650, 330), (700, 100)]).doodle
  expect 580.0 < doodle.lines[0].end().at.x < 660.0
}

test "a branch can be drawn from its loose end inward" {
  expect is_near(stroke(three_dogs(), [(520, 80), (500, 330)]).doodle, :green, 520, 80)
}

test "a second stroke from the walker forks at the hand" {
  doodle = stroke(three_dogs(), [(120, 330), (150, 560), (400, 600)]).doodle
  expect doodle.lines[0].steps() == 9 and is_near(doodle, :green, 400, 600)
}

test "a stroke from a braid back to it makes a loop, whichever way it's drawn" {
  arch = [(300, 330), (380, 180), (620, 180), (700, 330)]
  drawn = stroke(three_dogs(), each(arch.list(), arch.reversed()))
  expect drawn.change == :linked and drawn.doodle.dogs().size == 3
  expect drawn.doodle.endings()[..3] == [:fork(1, 2), :join(3, :left), :join(3, :right)]
  expect drawn.doodle.lines[1].poses.any(pose => pose.at.y < 200.0)
}

test "a short link straight across to another braid doesn't curl" {
  beside = stroke(three_dogs(), [(260, 330), (330, 240), (900, 235), (900, 100)]).doodle
  linked = stroke(beside, [(550, 237), (550, 330)]).doodle
  expect linked.join_count() == 1
  expect linked.lines.sum(line => line.steps()) - beside.lines.sum(line => line.steps()) < 30
}

test "a stroke from a dog leads it on" {
  drawn = stroke(three_dogs(), [(1002, 330), (1200, 400)])
  expect drawn.change == :led(:red) and is_near(drawn.doodle, :red, 1200, 400)
  expect drawn.doodle.dogs().size == 3
}

test "strokes that mean nothing are refused" {
  expect stroke(three_dogs(), [(400, 100), (700, 100)]) fails Refusal.starts_nowhere
  expect stroke(three_dogs(), [(400, 330), (400, 300)]) fails Refusal.too_short
  expect stroke(three_dogs(), [(300, 330), (700, 330)]) fails Refusal.too_short
  expect stroke(three_dogs(), []) fails Refusal.too_short
}

test "whatever is scribbled, every span starts just where the one before it ends" (
  scribbles: List<Scribble>,
) {
  doodle = scribbled(scribbles[..min(scribbles.size, 14)])
  for span, ending in doodle.endings() {
    for next, line in doodle.lines {
      if ending.leads_to(next) { expect line.start() == doodle.lines[span].end() }
    }
  }
}
