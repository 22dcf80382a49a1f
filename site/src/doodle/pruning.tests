import ./strokes { Scribble, scribbled, stroke, three_dogs }

test "sending home the dog that came last undoes its branch exactly" {
  expect without(stroke(three_dogs(), [(500, 330), (520, 80)]).doodle, :green) == three_dogs()
}

test "the other dogs keep their leashes, and the freed one is used next" {
  fewer = without(three_dogs(), :red)
  expect fewer.dogs() == [:blue, :yellow] and fewer.spare_leash() == :red
  expect fewer.end_of(:blue) == three_dogs().end_of(:blue)
}

test "a loop stays while it has two strands, and is unpicked when it has one" {
  looped = stroke(three_dogs(), [(300, 330), (380, 180), (620, 180), (700, 330)]).doodle
  two = without(looped, :blue)
  expect two.shares.counts == [2, 1, 1, 2, 1, 1]
  expect without(two, :red).endings() == [:dog(:yellow)]
}

test "the dogs of any doodle can go home in any order" (
  scribbles: [Scribble; 10],
  choices: [u8; 13],
) {
  var doodle = scribbled(scribbles)
  for choice in choices {
    dogs = doodle.dogs()
    if dogs.is_empty() { break }
    leaving = dogs[choice % dogs.size]
    doodle = without(doodle, leaving)
    expect doodle.dogs() == dogs.filter(dog => dog != leaving)
  }

  expect doodle.is_blank()
}
