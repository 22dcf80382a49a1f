import json
import random

import ../geometry/point { Pose }
import ../testing/doodles { bent_trunk, stroke, three_dogs }
import ../testing/tangles { Scribble, scribbled }
import ./improvising { dog_added, surprise }
import ./layout { collars_of }
import ./pruning { without }
import ./sample { sample }

test "any doodle comes back just as it was saved" (scribbles: [Scribble; 6]) {
  doodle = scribbled(scribbles)
  expect restore(json.decode<Draft>(json.encode(doodle.to_save()))) == doodle
}

test "a draft that has been tampered with isn't restored" {
  var saved = three_dogs().draft()
  match each(0..5) {
    0 => saved.spans[0].ending = :fork(1, 99)
    1 => saved.spans[4].ending = :dog(:red)
    2 => saved.spans[0].line.poses[5].at.x = 1e300
    3 => saved.spans[4].line = saved.spans[0].line
    else => saved.sheet = :tall
  }

  expect restore(saved) is none
}

fn is_own_once_saved(doodle: Doodle) -> Bool {
  restored = restore(json.decode<Draft>(json.encode(doodle.to_save()))) else panic("it didn't open")
  restored.is_own()
}

test "what the page made is only my own once I've changed it" {
  var rng = random.new(1)
  for given in [Doodle.blank(:wide), sample(:wide), surprise(:wide, edit rng)] {
    expect not is_own_once_saved(given)
  }

  expect is_own_once_saved(without(surprise(:wide, edit rng), :red))
  expect is_own_once_saved(dog_added(sample(:wide), edit rng).doodle)
  expect is_own_once_saved(stroke(sample(:wide), [(1200, 340), (1270, 260)]).doodle)
  expect not is_own_once_saved(
    without(stroke(Doodle.blank(:wide), [(170, 330), (300, 330)]).doodle, :red)
  )
}

test "a wide braid that was saved with a kink still opens, with its dogs where they were" {
  doodle = bent_trunk(9, [(600, 330), (600, 750)])
  var saved = doodle.draft()
  edit poses = saved.spans[0].line.poses
  match each(0..3) {
    0 => poses[20].angle += 0.25
    1 => poses[56] = Pose { ..poses[55], angle: 3.0 }
    else => poses[20] = Pose { at: poses[19].at.mix(poses[21].at, 0.1), angle: 3.0 }
  }

  opened = restore(saved) else panic("it didn't open")
  expect collars_of(opened) == collars_of(doodle) and restore(opened.to_save()) == opened
}
