// A drag in Reshape. Each shape is made afresh from the doodle as it was when the drag began, so
// going too far and coming back does no harm.
import ../geometry/point { Point }
import ../rules/leash { Leash }
import ./doodle { Doodle }
import ./draft { Spot }
import ./handles { Handle }
import ./layout { Layout }
import ./room { dog_clearance }
import ./shapes { with_bend, with_dog_moved, with_handle_moved }
import ./snags { Snag, snag_in }

// A drag that's stopped gets to within this of where it has to.
const precision = 3.0

// What's being held. A dog's leash is kept as far as a spot, which is its end at first.
pub type Grip = stretch(spot: Spot) | dog(leash: Leash, kept: Spot) | handle(Handle)

// The shape is the last good one, in which the grip has moved by `reached`.
pub type Drag {
  pub readonly before: Layout,
  pub readonly shape: Layout,
  pub readonly snag: Snag? = none,
  grip: Grip,
  reached: Point = Point {},
}
  // Only shapes change. The dogs, the way the branches connect and each span's count don't.
  claim identical(@shape.doodle.shares, @before.doodle.shares)

pub fn Drag.new(layout: Layout, grip: Grip) -> Drag {
  claim identical(result.before, layout)

  Drag { before: layout, shape: layout, grip }
}

// The offset is from where the drag began. If that's too far, it goes as far toward it as it can.
pub fn Drag.moved_to(self, offset: Point) -> Drag {
  claim identical(result.before, @before)

  var drag = copy self
  drag.snag = drag.try_offset(offset)
  if drag.snag is none { return drag }

  // A drag that has already been stopped is most likely stopped still, so a short way comes first.
  var too_far = copy offset, share = precision / drag.reached.distance_to(offset)
  while drag.reached.distance_to(too_far) > precision {
    guess = drag.reached.mix(too_far, share)
    if drag.try_offset(guess) is some(snag) { (too_far, drag.snag) = (guess, snag) }
    share = 0.5
  }

  drag
}

// The spans that take a new shape. The rest are seen as they were.
pub fn Drag.spans(self) -> List<Int> {
  doodle = @before.doodle
  match @grip {
    :stretch(spot) | :dog(_, spot) => [spot.span]
    :handle(handle) => List<Int>
      .filled_by(doodle.lines.size, span => span)
      .filter(span => handle.has_start_of(doodle, span) or handle.has_end_of(doodle, span))
  }
}

// Takes the shape for an offset, or else says why not.
fn Drag.try_offset(edit self, offset: Point) -> Snag? {
  grip = slid(@before.doodle, @grip, offset)
  wanted = shape_for(@before, grip, offset) else return :bunches
  shape = Layout.of(@before.doodle.with_lines(wanted.lines))
  if snag_in(@before, shape, @spans()) is some(snag) { return snag }
  (@shape, @grip, @reached) = (shape, grip, offset)
  none
}

// A dog that's dragged back along its leash takes it up, as a bead slides along a wire.
fn slid(doodle: Doodle, grip: Grip, offset: Point) -> Grip {
  :dog(leash, kept) = grip else return grip
  line = doodle.lines[kept.span]
  index = line.nearest_from(kept.index, line.end().at + offset)
  :dog(leash, Spot { ..kept, index: max(index, min(dog_clearance, line.steps())) })
}

fn shape_for(layout: Layout, grip: Grip, offset: Point) -> Doodle? {
  if offset == Point {} { return layout.doodle }
  match grip {
    :stretch(spot) => with_bend(layout, spot, offset)
    :dog(leash, kept) => with_dog_moved(layout.doodle, leash, kept, offset)
    :handle(handle) => with_handle_moved(layout, handle, offset)
  }
}
