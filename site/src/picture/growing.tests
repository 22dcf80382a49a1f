// A turn that a drag has made stays, however many leashes go round it later.
import json

import ../doodle/doodle { Doodle }
import ../doodle/draft { Draft }
import ../doodle/dragging { dragged }
import ../doodle/layout { Layout }
import ../doodle/pruning { severed, without }
import ../doodle/restoring { restore }
import ../doodle/strokes { stroke, the_line }
import ../geometry/point { Point }
import ./painter { Bit, Painting, coats_of }
import ./picking { spot_seen_at }

fn piercings_in(doodle: Doodle) -> List<(Bit, Bit)> {
  layout = Layout.of(doodle)
  Painting.of(layout, coats_of(layout)).piercings()
}

// Six dogs are on the line, and Angus has a long leash above it.
fn with_angus() -> Doodle {
  var doodle = the_line()
  for (from, to) in [(800, 860), (700, 720), (600, 580)] {
    doodle = stroke(doodle, [(from, 330), (to, 600)]).doodle
  }

  stroke(doodle, [(280, 330), (340, 200), (1220, 130)]).doodle
}

fn reloaded(doodle: Doodle) -> Doodle {
  restore(json.decode<Draft>(json.encode(doodle.to_save()))) else panic("it didn't open")
}

// The other dogs are cut off or sent home, and eleven new ones fork from Angus's leash.
fn expect_room_for_twelve(bent: Doodle) {
  var doodle = copy bent
  if each(true, false) {
    spot =
      spot_seen_at(Layout.of(doodle), Point { x: 520.0, y: 330.0 }) else panic("it's not there")
    doodle = severed(doodle, spot.span)
  } else {
    for leash in bent.dogs().filter(it => it != :orange) {
      doodle = without(doodle, leash)
      expect piercings_in(doodle).size == 0
    }

    doodle = reloaded(doodle)
  }

  for index in 0..=10 {
    tip = (1220 - 40 * index, if index % 2 == 0 { 400 } else { 20 })
    doodle = stroke(doodle, [(1120 - 30 * index, 150), tip]).doodle
    expect doodle.shares.counts[0] == index + 2 and piercings_in(doodle).size == 0
  }
}

test "no strand passes through another where a single leash was bent, and then grows to twelve" {
  set_time_limit(120s)
  drag = dragged(with_angus(), [(450, 195), (250, 560)])
  expect drag.shape.doodle != with_angus()
  expect_room_for_twelve(drag.shape.doodle)
}
