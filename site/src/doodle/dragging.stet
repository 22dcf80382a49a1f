// A drag in Reshape. Each shape is made afresh from the doodle as it was when the drag began, so
// going too far and coming back does no harm.
import ../geometry/line { Line }
import ../geometry/point { Point, Pose }
import ../geometry/wire
import ./doodle { Doodle }
import ./draft { Spot }
import ./layout { Layout, collars_of }
import ./snags { Snag, snag_in }

// A drag that's stopped gets to within this of where it has to.
const precision = 3.0

// What's being held.
pub type Grip = stretch(spot: Spot)

// The shape is the last good one, in which the grip has moved by `reached`.
pub type Drag {
  pub readonly before: Layout,
  pub readonly shape: Layout,
  pub readonly snag: Snag? = none,
  grip: Grip,
  reached: Point = Point {},
}
  // Only shapes change. The dogs, the way the branches connect and each span's count don't.
  claim identical(@shape.doodle.shares, @before.doodle.shares)

pub fn Drag.new(layout: Layout, grip: Grip) -> Drag {
  claim identical(result.before, layout)

  Drag { before: layout, shape: layout, grip }
}

// The offset is from where the drag began. If that's too far, it goes as far toward it as it can.
pub fn Drag.move_to(edit self, offset: Point) {
  claim identical(@before, old @before)

  @snag = @try_offset(offset)
  if @snag is none { return }

  // A drag that has already been stopped is most likely stopped still, so a short way comes first.
  var too_far = copy offset, share = precision / @reached.distance_to(offset)
  while @reached.distance_to(too_far) > precision {
    guess = @reached.mix(too_far, share)
    if @try_offset(guess) is some(snag) { (too_far, @snag) = (guess, snag) }
    share = 0.5
  }
}

pub fn Drag.changed_spans(self) -> List<Int> {
  (lines, old_lines) = (@shape.doodle.lines, @before.doodle.lines)
  List<Int>.filled_by(lines.size, span => span).filter(span => lines[span] != old_lines[span])
}

// Takes the shape for an offset, or else says why not.
fn Drag.try_offset(edit self, offset: Point) -> Snag? {
  lines = lines_for(@before, @grip, offset) else return :bunches
  shape = Layout.of(@before.doodle.with_lines(lines))
  if snag_in(@before, shape) is some(snag) { return snag }
  (@shape, @reached) = (shape, offset)
  none
}

fn lines_for(layout: Layout, grip: Grip, offset: Point) -> List<Line>? {
  if offset == Point {} { return layout.doodle.lines }
  moved = match grip {
    :stretch(spot) => try with_bend(layout, spot, offset)
  }

  with_dogs_seated(moved, layout.doodle).lines
}

// A line is nudged aside near its ends, and by less once it's longer, so a second try allows for
// that.
fn with_bend(layout: Layout, spot: Spot, offset: Point) -> Doodle? {
  (doodle, line) = (layout.doodle, layout.doodle.lines[spot.span])
  is_dogs = doodle.endings()[spot.span] is :dog(_)
  first = doodle.with_line(spot.span, try wire.bent(line, spot.index, offset, is_dogs))
  index = first.lines[spot.span].nearest(line.poses[spot.index].at + offset)
  slip = nudge_at(Layout.of(first), Spot { ..spot, index }) - nudge_at(layout, spot)
  if slip.length() < 1.0 { return first }
  doodle.with_line(spot.span, wire.bent(line, spot.index, offset - slip, is_dogs) else return first)
}

fn nudge_at(layout: Layout, spot: Spot) -> Point {
  layout.spines[spot.span].poses[spot.index].at
    - layout.doodle.lines[spot.span].poses[spot.index].at
}

// The same goes for a dog whose leash has changed. This puts it back where it was seen.
fn with_dogs_seated(doodle: Doodle, before: Doodle) -> Doodle {
  (collars, seats) = (collars_of(doodle), collars_of(before))
  var lines = copy doodle.lines
  for span, ending in doodle.endings() {
    :dog(leash) = ending else continue
    (end, slip) = (lines[span].end(), collars[leash] - seats[leash])
    if lines[span] == before.lines[span] or slip.length() < 0.5 { continue }
    if wire.with_end(lines[span], Pose { ..end, at: end.at - slip }, true) is some(line) {
      lines[span] = line
    }
  }

  doodle.with_lines(lines)
}
