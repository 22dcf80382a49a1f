// The page doodles by itself. It makes up strokes, draws them as a person's would be drawn, and
// keeps the one that has the most room round it.
import random { Rng }

import ../doodle/doodle { Doodle, Refusal }
import ../doodle/layout { Layout }
import ../doodle/sheet { Sheet }
import ../doodle/spacing { walked_clear }
import ../geometry/point { Point }
import ../picture/surface { Surface }
import ./flourishes { arch, meander, sprig }
import ./stroke { Change, Drawn, draw }

const tries = 80

// A trunk, a loop and all twelve dogs.
pub fn surprise(sheet: Sheet, edit rng: Rng) -> Doodle {
  var doodle = Doodle.blank(sheet)
  for turn in 0..11 {
    add = if turn == 1 { loop_added } else { dog_added }
    drawn = add(doodle, edit rng) catch _ { continue }
    doodle = drawn.doodle
  }

  // A later branch may have nudged two dogs together.
  walked_clear(doodle, doodle.dogs()).as_untouched()
}

// On a blank page, this draws the trunk.
pub fn dog_added(doodle: Doodle, edit rng: Rng) -> Drawn {
  layout = Layout.of(doodle)
  if doodle.is_blank() {
    return draw(Surface.of(layout), meander(doodle.sheet, edit rng))
  }

  if doodle.spare_leash() is none { fail Refusal.no_leash_left }
  strokes = List.filled_by(tries, _ => sprig(layout, edit rng))
  first_drawn(layout, strokes.sorted_by(it => -sprig_merit(layout, it)), it => it is :branched(_))
}

fn loop_added(doodle: Doodle, edit rng: Rng) -> Drawn {
  layout = Layout.of(doodle)
  strokes = List.filled_by(8, _ => arch(layout.spines[0], edit rng))
  first_drawn(layout, strokes.sorted_by(it => -arch_merit(layout, it)), it => it is :linked)
}

// Draws the first of the strokes that makes the change that's wanted.
fn first_drawn(layout: Layout, strokes: [List<Point>], is_wanted: fn(Change) -> Bool) -> Drawn {
  surface = Surface.of(layout)
  for points in strokes {
    drawn = draw(surface, points) catch _ { continue }
    if is_wanted(drawn.change) { return drawn }
  }

  fail Refusal.no_room
}

// A sprig needs room for its dog, and a little along the way.
fn sprig_merit(layout: Layout, points: [Point]) -> F64 {
  for_dog = room_at(layout, points[points.size - 1])
  min(min(for_dog, 2.5 * least_room(layout, points[5..])), 100.0) + trunk_kept(layout, points[0])
}

// An arch needs room round its middle. Its ends are on the trunk.
fn arch_merit(layout: Layout, points: [Point]) -> F64 {
  least_room(layout, points[4..points.size - 4])
}

// A junction that's far from the hand is better, since it leaves a long, thick trunk.
fn trunk_kept(layout: Layout, junction: Point) -> F64 {
  distance = junction.distance_to(layout.doodle.sheet.hand)
  min(distance, 300.0) / 3.0 + distance / 60.0
}

fn least_room(layout: Layout, points: [Point]) -> F64 {
  points.map(point => room_at(layout, point)).min() else 0.0
}

// How far a point is from the nearest braid, dog, walker or edge.
fn room_at(layout: Layout, point: Point) -> F64 {
  sheet = layout.doodle.sheet
  inside = min(min(point.x, sheet.width - point.x), min(point.y, sheet.height - point.y))
  var room = min(3.0 * (inside - 50.0), point.distance_to(sheet.hand - Point { x: 70.0 }) - 150.0)
  for span, spine in layout.spines {
    room = min(room, spine.distance_to(point) - layout.half_width(span))
    if layout.doodle.endings()[span] is :dog(_) {
      room = min(room, spine.end().at.distance_to(point) - 45.0)
    }
  }

  room
}
