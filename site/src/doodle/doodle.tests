import ../geometry/point { Pose }
import ../rules/network { Side }

// These tests are about how spans connect, so any line of the right length will do.
fn line_of(steps: Int) -> Line {
  Line {
    poses: List.filled_by(steps + 1, index => Pose { at: Point { x: F64(index) }, angle: 0.0 }),
  }
}

fn on(span: Int, index: Int, side: Side) -> Anchor { Anchor { spot: Spot { span, index }, side } }

// A trunk of 60 steps that forks to the red dog, 40 further on, and to the blue one on the right.
fn two_dogs() -> Doodle {
  Doodle.with_trunk(:wide, line_of(100)).with_branch(on(0, 60, :right), line_of(25))
}

test "a branch splits its span, and brings the next dog" {
  doodle = two_dogs()
  expect doodle.endings() == [:fork(1, 2), :dog(:red), :dog(:blue)]
  expect doodle.lines.map(line => line.steps()) == [60, 40, 25]
  expect doodle.shares.counts == [2, 1, 1]
}

test "a thirteenth dog is refused" {
  var doodle = Doodle.with_trunk(:wide, line_of(100))
  for dogs in 1..12 {
    doodle = doodle.with_branch(on(0, 100 - dogs, :left), line_of(9))
  }

  expect doodle.shares.counts[0] == 12 and doodle.dogs().size == 12
  expect doodle.with_branch(on(0, 5, :left), line_of(9)) fails Refusal.no_leash_left
}

test "a link along one span makes a loop" {
  doodle = two_dogs().with_link(on(0, 10, :left), line_of(50), on(0, 45, :left))
  expect doodle.endings()[..4] == [:fork(1, 2), :join(3, :left), :join(3, :right), :fork(4, 5)]
  expect doodle.lines.map(line => line.steps()) == [10, 50, 35, 15, 40, 25]
  expect doodle.shares.counts == [2, 1, 1, 2, 1, 1]
}

test "a link is refused if the braid that it joins has no strand to spare" {
  expect two_dogs()
    .with_link(on(0, 10, :left), line_of(50), on(1, 20, :left)) fails Refusal.none_to_spare
  looped = two_dogs().with_link(on(0, 10, :left), line_of(50), on(0, 45, :left))
  expect looped.with_link(
    on(0, 5, :right),
    line_of(60),
    on(3, 5, :right),
  ) fails Refusal.none_to_spare
}

test "a link can't lead back toward the hand" {
  to = on(0, 10, :left)
  expect two_dogs().with_link(
    each(on(0, 40, :left), on(2, 9, :left), to),
    line_of(50),
    to,
  ) fails Refusal.goes_in_a_circle
}

test "leading a dog makes only its own span longer" {
  expect two_dogs().with_lead(2, line_of(7)).lines.map(line => line.steps()) == [60, 40, 32]
}
