import random

import ../geometry/line { Line }
import ../geometry/point { Point }
import ../testing/doodles { stroke, the_line, three_dogs, with_the_loop }
import ../testing/tangles { Scribble, scribbled, tangle }
import ./restoring { restore }

test "sending home the dog that came last undoes its branch exactly" {
  expect without(stroke(three_dogs(), [(500, 330), (520, 80)]).doodle, :green) == three_dogs()
}

test "when a dog goes home, the others keep their leashes, and the freed one is used next" {
  fewer = without(three_dogs(), :red)
  expect fewer.dogs() == [:blue, :yellow] and fewer.spare_leash() == :red
  expect fewer.end_of(:blue) == three_dogs().end_of(:blue)
}

test "a loop stays while it has two strands, and is unpicked when it has one" {
  looped = stroke(three_dogs(), [(300, 330), (380, 180), (620, 180), (700, 330)]).doodle
  two = without(looped, :blue)
  expect two.shares.counts == [2, 1, 1, 2, 1, 1]
  expect without(two, :red).endings() == [:dog(:yellow)]
}

test "the dogs of any doodle can go home in any order" (
  scribbles: [Scribble; 10],
  choices: [u8; 13],
) {
  var doodle = scribbled(scribbles)
  for choice in choices {
    dogs = doodle.dogs()
    if dogs.is_empty() { break }
    leaving = dogs[choice % dogs.size]
    doodle = without(doodle, leaving)
    expect doodle.dogs() == dogs.filter(dog => dog != leaving)
  }

  expect doodle.is_blank()
}

fn span_at(doodle: Doodle, x: F64, y: F64) -> Int {
  found = doodle.lines.find_where(line => line.passes_within(20.0, Point { x, y }))
  found else panic("there's no braid there")
}

test "cutting either side of a loop sends every leash round the other" {
  looped = with_the_loop()
  expect severed(looped, span_at(looped, 451.0, 146.0)) == the_line()

  arched = severed(looped, span_at(looped, 458.0, 330.0))
  expect arched.shares == the_line().shares and span_at(arched, 451.0, 146.0) == 0
}

test "a cut strands the dogs beyond it, and takes the branches that only they or it fed" {
  doodle = stroke(with_the_loop(), [(450, 150), (470, 30), (640, 60)]).doodle
  after_her_fork = severed(doodle, span_at(doodle, 551.0, 211.0))
  expect after_her_fork.dogs().size == 4 and after_her_fork.shares.counts[..3] == [4, 1, 3]
  expect severed(doodle, span_at(doodle, 345.0, 244.0)) == the_line()
  expect severed(doodle, span_at(doodle, 800.0, 330.0)).endings() == [:dog(:green)]
  expect severed(doodle, 0).is_blank()
}

test "a cut that leaves no dog leaves no braid" {
  expect severed(with_the_loop(), span_at(with_the_loop(), 800.0, 330.0)).is_blank()
}

// The dog at the end of every way from a span that doesn't go by the cut.
fn dogs_found(doodle: Doodle, span: Int, cut: Int) -> List<Leash> {
  if span == cut { return [] }
  match doodle.endings()[span] {
    :dog(leash) => [leash]
    :fork(left, right) => dogs_found(doodle, left, cut) + dogs_found(doodle, right, cut)
    :join(into, _) => dogs_found(doodle, into, cut)
  }
}

fn steps_of(lines: [Line]) -> Set<Text> {
  Set.of(lines.flat_map(line => {
    List<Text>.filled_by(line.steps(), at => {
      (from, to) = (line.poses[at].at, line.poses[at + 1].at)
      "{from.x} {from.y} {to.x} {to.y}"
    })
  }))
}

test "any cut keeps just the dogs that can be walked to, and moves nothing that's left" (
  seed: u32,
) {
  set_time_limit(120s)
  var rng = random.new(seed)
  doodle = tangle(rng.below(25), edit rng)
  old_steps = steps_of(doodle.lines)
  for cut in 0..doodle.lines.size {
    (rest, found) = (severed(doodle, cut), dogs_found(doodle, 0, cut))
    expect rest.dogs() == Leash.all.filter(it => found.has(it))
    expect stranded_by(doodle.shares.network, cut) == doodle.dogs().filter(it => not found.has(it))
    expect rest.dogs().all(leash => rest.end_of(leash) == doodle.end_of(leash))
    expect restore(rest.to_save()) == rest
    expect every it in steps_of(rest.lines) { old_steps.has(it) }
    expect rest.lines.sum(Line.steps) <= doodle.lines.sum(Line.steps) - doodle.lines[cut].steps()
  }
}
