import test_tabs { css, open_tab, wait }

import ./rules/leash { Leash }
import ./testing/paths { numbers_in }
import ./testing/visitor {
  begin_line, dogs_shown, draw_line, is_dog_near, leashes_lit, open_blank_page, open_window,
  open_with_four_dogs, open_with_three_dogs, place_of_dog, status, tap,
}

with test_tabs

test "the page opens with a walker, a braid and nine dogs" {
  tab = open_tab("/")
  expect tab.count(css(".hand")) == 1 and tab.count(css(".dog")) == 9
  expect tab.count(css(".patch .leash-red")) > 0
}

test "a line from the hand becomes a braid of three, with a dog for each" {
  tab = open_blank_page()
  expect status(tab) == "Start at the walker’s hand, and draw a line." and dogs_shown(tab) == []
  begin_line(tab, [(170, 330), (1002, 330)])
  expect tab.count(css(".ink")) == 1 and tab.count(css(".patch")) == 0
  tab.pointer_up()
  expect tab.count(css(".ink")) == 0 and dogs_shown(tab) == [:red, :blue, :yellow]
  expect is_dog_near(tab, :red, (1002, 330))
}

test "a branch brings a dog, and changes the trunk's plait" {
  tab = open_with_three_dogs()
  draw_line(tab, [(500, 330), (560, 100)])
  expect is_dog_near(tab, :green, (560, 100))
  expect status(tab)
    == "Mochi the shiba takes the green leash. The walker now holds 4, in a flat sennit."
}

test "a branch that rejoins brings no dog, and is refused once the leashes have run out" {
  tab = open_with_three_dogs()
  begin_line(tab, [(300, 330), (380, 190), (620, 190), (700, 330)])
  expect tab.texts(css(".tag")) == ["Join here"]
  tab.pointer_up()
  expect status(tab) == "The leashes part, and braid together again."

  // Three dogs can fill three ways round, but not four.
  draw_line(tab, [(270, 330), (340, 470), (680, 470), (750, 330)])
  expect status(tab) == "The leashes part, and braid together again."
  patches = tab.count(css(".patch"))
  begin_line(tab, [(270, 330), (250, 620), (780, 620), (800, 330)])
  expect tab.texts(css(".tag")) == ["No leash to spare"]
  tab.pointer_up()
  expect status(tab).starts_with("No leash can be spared for that branch.")
  expect tab.count(css(".patch")) == patches and tab.count(css(".dog")) == 3
}

test "a thirteenth dog is refused" {
  set_time_limit(120s)
  tab = open_with_three_dogs()
  for index in 0..9 {
    x = 820 - index * 60
    draw_line(tab, [(x, 330), (x + 10, if index % 2 == 0 { 90 } else { 600 })])
  }

  expect dogs_shown(tab).size == 12 and status(tab).ends_with("holds 12, in a royal chevron.")
  draw_line(tab, [(850, 330), (900, 620)])
  expect status(tab) == "All twelve leashes have a dog, so there’s none for that branch."
  expect tab.count(css(".dog")) == 12
}

test "a leash that's too short to fork says so, and forks once its dog has been led on" {
  tab = open_blank_page()
  draw_line(tab, [(170, 330), (280, 330)])
  draw_line(tab, [(215, 330), (260, 60)])
  expect status(tab).starts_with("There’s no room for that branch.") and dogs_shown(tab) == [:red]
  draw_line(tab, [(280, 330), (400, 330)])
  draw_line(tab, [(215, 330), (260, 60)])
  expect dogs_shown(tab) == [:red, :blue]
}

test "a dog can be led further" {
  tab = open_with_three_dogs()
  begin_line(tab, [(1002, 330), (1180, 400)])
  expect tab.count(css(".dog-red.led")) == 1 and tab.count(css(".coming-dog .leash-red")) == 1
  tab.pointer_up()
  expect is_dog_near(tab, :red, (1180, 400)) and tab.count(css(".dog")) == 3
}

test "a dog that's dragged onto another walks on, and each face lights its own leash" {
  tab = open_with_four_dogs()
  mochi = place_of_dog(tab, :green)
  draw_line(tab, [(1074, 427), (800, 560), (600, 140), (500, 114)])
  frank = place_of_dog(tab, :yellow)
  expect 60.0 <= frank.distance_to(mochi) <= 80.0 and place_of_dog(tab, :green) == mochi
  for (leash, collar) in [(Leash.yellow, frank), (Leash.green, mochi)] {
    tap(tab, (collar.x.to_int_clamped(), collar.y.to_int_clamped() - 20))
    expect leashes_lit(tab) == [leash]
  }
}

test "a new dog that would land beside another walks on" {
  tab = open_with_four_dogs()
  mochi = place_of_dog(tab, :green)
  draw_line(tab, [(700, 330), (640, 140), (530, 105)])
  expect status(tab).starts_with("Duchess the poodle takes the pink leash.")
  duchess = place_of_dog(tab, :pink)
  expect 60.0 <= duchess.distance_to(mochi) <= 100.0 and place_of_dog(tab, :green) == mochi
}

test "a line that's attached to nothing is refused" {
  tab = open_blank_page()
  draw_line(tab, [(500, 100), (900, 200)])
  expect status(tab) == "A line has to start at the hand, on a braid or at a dog."
  expect tab.count(css(".patch")) == 0
}

test "Escape drops the line that's being drawn" {
  tab = open_with_three_dogs()
  begin_line(tab, [(500, 330), (560, 100)])
  expect tab.count(css(".coming-dog")) == 1
  tab.press("escape")
  tab.pointer_up()
  expect tab.count(css(".ink")) == 0 and tab.count(css(".dog")) == 3
}

test "a second finger doesn't disturb the first one's line" {
  tab = open_with_three_dogs()
  tab.finger_down(css(".stage"), 500.0, 330.0)
  tab.finger_move(css(".stage"), 530.0, 200.0)
  tab.finger_down(css(".stage"), 700.0, 330.0, finger: 2)
  tab.finger_move(css(".stage"), 720.0, 600.0, finger: 2)
  tab.finger_up(finger: 2)
  tab.finger_move(css(".stage"), 560.0, 100.0)
  tab.finger_up()
  expect tab.count(css(".dog")) == 4 and is_dog_near(tab, :green, (560, 100))
}

test "a touch that's interrupted draws nothing, and the next one works" {
  tab = open_with_three_dogs()
  tab.finger_down(css(".stage"), 500.0, 330.0)
  tab.finger_move(css(".stage"), 560.0, 100.0)
  tab.cancel_touch()
  expect tab.count(css(".ink")) == 0 and tab.count(css(".dog")) == 3
  draw_line(tab, [(500, 330), (560, 600)])
  expect is_dog_near(tab, :green, (560, 600))
}

test "the view draws back to keep a dog at the edge in sight, and the pen still lands true" {
  tab = open_with_three_dogs()
  draw_line(tab, [(500, 330), (500, 5)])
  wait(1s)
  view_box = tab.attribute(css(".stage"), "viewBox") else panic("the stage has no viewBox")
  expect -75.0 < numbers_in(view_box)[1] < -55.0
  draw_line(tab, [(700, 330), (760, 600)])
  expect is_dog_near(tab, :pink, (760, 600))
}

test "a phone gets a tall sheet, and everything fits its width" {
  tab = open_window(each(320, 390), 800)
  expect tab.attribute(css(".stage"), "viewBox") == "0 0 640 1040"
  expect dogs_shown(tab).size == 9 and not tab.overflows_horizontally(css("html"))
}

test "pressing things at random never breaks the page" {
  set_time_limit(120s)
  open_tab("/").run_random_steps(60)
}
