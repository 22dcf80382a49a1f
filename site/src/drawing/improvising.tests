import ../rules/leash { Leash }
import ../testing/doodles { three_dogs }

test "a surprise has all twelve dogs and a loop, and no dog sits on another" {
  var rng = random.new(each(0..12))
  doodle = surprise(each(Sheet.wide, Sheet.tall), edit rng)
  expect doodle.dogs().size == 12 and doodle.join_count() >= 1

  layout = Layout.of(doodle)
  places = doodle.dogs().filter_map(leash => layout.place_of(leash))
  for index, place in places {
    expect places[..index].all(other => other.distance_to(place) > 60.0)
  }
}

test "the dogs of any surprise sit clear of each other" (seed: u32, sheet: Sheet) {
  set_time_limit(120s)
  var rng = random.new(seed)
  layout = Layout.of(surprise(sheet, edit rng))
  places = Leash.all.filter_map(leash => layout.place_of(leash))
  for index, place in places {
    expect places[..index].all(other => other.distance_to(place) >= 60.0)
  }
}

test "dogs can be added one at a time until the leashes run out" {
  var rng = random.new(each(0..4)), doodle = three_dogs()
  for dogs in 4..=12 {
    doodle = dog_added(doodle, edit rng).doodle
    expect doodle.dogs().size == dogs
  }

  expect dog_added(doodle, edit rng) fails Refusal.no_leash_left
}
