import test_tabs

import ../visitor { draw_line, leashes_lit, open_with_three_dogs, place_of_dog, tap }

with test_tabs

test "a touch on a dog's paw lights its leash" {
  tab = open_with_three_dogs()
  tap(tab, (1002 + 25, 330 + 39))
  expect leashes_lit(tab) == [:red]
}

test "a touch on a dog's face doesn't light the dog that's behind it" {
  tab = open_with_three_dogs()
  draw_line(tab, [(600, 330), (600, 100)])
  draw_line(tab, [(1002, 330), (1150, 250), (1100, 130), (600, 130)])
  red = place_of_dog(tab, :red) else panic("the dog is shown")
  tap(tab, (red.x.to_int_clamped(), red.y.to_int_clamped() - 30))
  expect leashes_lit(tab) == [:red]
}
