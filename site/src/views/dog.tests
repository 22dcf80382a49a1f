import json
import random
import test_tabs { BoundingBox, css, open_blank_tab }

import ../doodle/layout { Layout }
import ../drawing/improvising { surprise }
import ../geometry/point { Point }
import ../picture/frame { Frame }
import ../picture/picking { dog_at }
import ../testing/paths { quoted_after }
import ../testing/tangles { tangle }
import ../testing/visitor {
  draw_line, leashes_lit, open_with_three_dogs, place_of_dog, saved_picture, tap,
}

with test_tabs

test "a touch on a dog's paw lights its leash" {
  tab = open_with_three_dogs()
  tap(tab, (1002 + 25, 330 + 39))
  expect leashes_lit(tab) == [:red]
}

test "a touch on a dog's face doesn't light the dog that's behind it" {
  tab = open_with_three_dogs()
  draw_line(tab, [(600, 330), (600, 100)])
  draw_line(tab, [(1002, 330), (1150, 250), (1100, 130), (600, 130)])
  red = place_of_dog(tab, :red)
  tap(tab, (red.x.to_int_clamped(), red.y.to_int_clamped() - 30))
  expect leashes_lit(tab) == [:red]
}

// The middle of a box, and points just inside its corners.
fn pixels_in(box: BoundingBox) -> List<Point> {
  [(0.5, 0.5), (0.1, 0.1), (0.9, 0.1), (0.1, 0.9), (0.9, 0.9)].map(((across, down)) => Point {
    x: box.x + box.width * across,
    y: box.y + box.height * down,
  })
}

fn is_close_to(box: BoundingBox, pixel: Point) -> Bool {
  box.overlaps(BoundingBox { x: pixel.x - 12.0, y: pixel.y - 12.0, width: 24.0, height: 24.0 })
}

test "any part of any dog can be touched, unless another dog is in front of it" {
  set_time_limit(120s)
  var rng = random.new(1)

  // A surprise has all twelve breeds in the open, and in a tangle some sit on others.
  doodle = each(surprise(:wide, edit rng), tangle(50, edit rng))
  tab = open_blank_tab()
  tab.set_reduced_motion(true)
  tab.visit("/")
  tab.store(:local, "doodle", json.encode(doodle.draft()))
  tab.reload()

  (layout, stage) = (Layout.of(doodle), tab.bounding_box(css(".stage")))
  (corner, size) = (Point { x: stage.x, y: stage.y }, Point { x: stage.width, y: stage.height })
  frame = Frame.around(layout)
  back_to_front = quoted_after(`class="dog dog-`, saved_picture(tab))
  figures = back_to_front.map(name => tab.bounding_box(css(".dog-{name} .figure")))
  expect back_to_front.size == doodle.dogs().size
  for index, name in back_to_front {
    parts = tab.bounding_boxes(css(".dog-{name} :is(path, ellipse):not(.shade)"))
    for pixel in parts.flat_map(pixels_in) {
      if figures[index + 1..].any(figure => is_close_to(figure, pixel)) { continue }
      expect dog_at(layout, frame.point_under(pixel - corner, size))?.name == name
    }
  }
}
