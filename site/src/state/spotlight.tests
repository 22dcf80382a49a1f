import test_tabs { css, open_tab }

import ../geometry/point { Point }
import ../testing/paths { Segment, points_in, quoted_after, runs_along, segments_of }
import ../testing/visitor {
  dogs_shown, draw_line, leashes_lit, move_to, open_blank_page, open_with_three_dogs, place_of_dog,
  saved_picture, status, tap,
}

with test_tabs

test "touching a dog lights all of its leash and no other, from the hand to its collar" {
  tab = open_with_three_dogs()
  tap(tab, (1002, 330))
  expect leashes_lit(tab) == [:red] and tab.count(css(".dusk")) == 1
  expect tab.count(css(".strand.leash-red:not(.lit)")) == 0

  path = tab.attribute(css(".beads"), "d") else panic("the light has no path")
  points = points_in(path)
  expect points[0].distance_to(Point { x: 170.0, y: 330.0 }) < 2.0
  expect points[points.size - 1].distance_to(Point { x: 1002.0, y: 330.0 }) < 8.0
}

// The segments of a leash's lower layer, which is the one that has no sheen.
fn painted_in(svg: Str, leash: Leash) -> List<Segment> {
  groups = svg.split_text("strand leash-{leash.name}").list()[1..]
  groups
    .map(rest => Text(rest.cut_text("</g>").0))
    .filter(group => not group.contains("sheen"))
    .flat_map(group => segments_of(quoted_after(`class="outline" d="`, group)[0]))
}

test "each dog's light runs along its own strand, through the sample's forks and its join" {
  set_time_limit(120s)
  tab = open_tab("/")
  expect dogs_shown(tab).size == 9
  for leash in dogs_shown(tab) {
    dog = place_of_dog(tab, leash)
    tap(tab, (dog.x.to_int_clamped(), dog.y.to_int_clamped()))
    expect leashes_lit(tab) == [leash]
    expect tab.count(css(".strand.leash-{leash.name}:not(.lit)")) == 0

    painted = painted_in(saved_picture(tab), leash)
    for part in ["glow", "beads"] {
      light = tab.attribute(css(".shine.leash-{leash.name} .{part}"), "d") else panic("no light")
      expect runs_along(light, painted, Point { x: 170.0, y: 330.0 }, dog)
    }
  }
}

test "the light goes out at a second touch, a touch on the grass, Escape or a new line" {
  tab = open_with_three_dogs()
  tap(tab, (978, 426))
  expect leashes_lit(tab) == [:yellow]
  match each(0..4) {
    0 => tap(tab, (978, 426))
    1 => tap(tab, (600, 600))
    2 => tab.press("escape")
    else => draw_line(tab, [(500, 330), (560, 100)])
  }

  expect leashes_lit(tab) == [] and tab.count(css(".dusk")) == 0
}

test "resting the pointer on a dog lights its leash only while it's there" {
  tab = open_with_three_dogs()
  move_to(tab, (978, 234))
  expect leashes_lit(tab) == [:blue] and tab.count(css(".dusk")) == 0
  move_to(tab, (600, 100))
  expect leashes_lit(tab) == []
}

test "a touch on a strand lights its leash" {
  tab = open_with_three_dogs()
  draw_line(tab, [(500, 330), (500, 80)])
  tap(tab, (500, 170))
  expect leashes_lit(tab) == [:green]
}

test "the roster has the dogs that are out, and lights one from the keyboard" {
  tab = open_tab("/")
  expect tab.count(css(".roster button")) == 9 and tab.count(css(".roster .spare")) == 3
  tab.press_in("Juno the husky", "enter")
  expect leashes_lit(tab) == [:violet]
  expect tab.attribute("Juno the husky", "aria-pressed") == "true"
}

test "the page tells what a lit leash passes" {
  tab = open_blank_page()
  draw_line(tab, [(170, 330), (394, 330)])
  tab.click("Biscuit the beagle")
  expect status(tab) == "Biscuit the beagle has the walker all to itself."

  // The fork is about 110 from the hand, which leaves room for a twist that crosses twice.
  draw_line(tab, [(332, 330), (332, 80)])
  tab.click("Domino the Dalmatian")
  expect status(tab)
    == "Domino the Dalmatian is on the blue leash. It passes 1 fork, and is plaited over 1 time and under 1."
}
