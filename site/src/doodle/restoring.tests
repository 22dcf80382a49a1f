import random

import ../drawing/improvising { dog_added, surprise }
import ../drawing/sample { sample }
import ../geometry/point { Pose }
import ../testing/doodles { bent_trunk, stroke, three_dogs }
import ../testing/saving { reopened }
import ../testing/tangles { Scribble, scribbled }
import ./nudges { collars_of }
import ./pruning { without }

test "any doodle comes back just as it was saved" (scribbles: [Scribble; 6]) {
  doodle = scribbled(scribbles)
  expect reopened(doodle) == doodle
}

test "a draft that has been tampered with isn't restored" {
  var saved = three_dogs().draft()
  match each(0..5) {
    0 => saved.spans[0].ending = :fork(1, 99)
    1 => saved.spans[4].ending = :dog(:red)
    2 => saved.spans[0].line.poses[5].at.x = 1e300
    3 => saved.spans[4].line = saved.spans[0].line
    else => saved.sheet = :tall
  }

  expect restore(saved) is none
}

test "what the page made is only my own once I've changed it" {
  var rng = random.new(1)
  for given in [Doodle.blank(:wide), sample(:wide), surprise(:wide, edit rng)] {
    expect not reopened(given).is_own()
  }

  expect reopened(without(surprise(:wide, edit rng), :red)).is_own()
  expect reopened(dog_added(sample(:wide), edit rng).doodle).is_own()
  expect reopened(stroke(sample(:wide), [(1200, 340), (1270, 260)]).doodle).is_own()
  one_dog = stroke(Doodle.blank(:wide), [(170, 330), (300, 330)]).doodle
  expect not reopened(without(one_dog, :red)).is_own()
}

test "a wide braid that was saved with a kink still opens, with its dogs where they were" {
  doodle = bent_trunk(9, [(600, 330), (600, 750)])
  var saved = doodle.draft()
  edit poses = saved.spans[0].line.poses
  match each(0..3) {
    0 => poses[20].angle += 0.25
    1 => poses[56] = Pose { ..poses[55], angle: 3.0 }
    else => poses[20] = Pose { at: poses[19].at.mix(poses[21].at, 0.1), angle: 3.0 }
  }

  opened = restore(saved) else panic("it didn't open")
  expect collars_of(opened) == collars_of(doodle) and restore(opened.to_save()) == opened
}
