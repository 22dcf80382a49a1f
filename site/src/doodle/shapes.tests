import ./strokes { bent_trunk, with_the_loop }

test "a braid may only turn more tightly than a drawn line if it can't grow wide" {
  set_time_limit(120s)

  // With nine leashes to spare, even a dog's own leash may become a braid of ten.
  few = with_the_loop()
  expect every span in 0..few.lines.size { give_of(few, span).radius == turn_radius }

  full = bent_trunk(12, [])
  expect give_of(full, full.span_of(:red) else 0).radius == 36.0 and give_of(full, 0).radius > 65.0
}
