import json

import ./strokes { Scribble, scribbled, three_dogs }

test "any doodle comes back just as it was saved" (scribbles: [Scribble; 6]) {
  doodle = scribbled(scribbles)
  expect restore(json.decode<Draft>(json.encode(doodle.draft()))) == doodle
}

test "a draft that has been tampered with isn't restored" {
  var saved = three_dogs().draft()
  match each(0..5) {
    0 => saved.spans[0].ending = :fork(1, 99)
    1 => saved.spans[4].ending = :dog(:red)
    2 => saved.spans[0].line.poses[5].at.x = 1e300
    3 => saved.spans[4].line = saved.spans[0].line
    else => saved.sheet = :tall
  }

  expect restore(saved) is none
}
