// The stroke that's being drawn, or in Reshape the drag that's being made.
import ../doodle/doodle { Refusal }
import ../doodle/dragging { Drag }
import ../drawing/stroke { Drawn, draw }
import ../geometry/point { Point }
import ../picture/picking { dog_at, grip_at, leash_at, spot_at }
import ../rules/leash { Leash }
import ./changes
import ./notices
import ./reshaping
import ./spotlight
import ./studio

// A press that stays this close to where it began is a tap.
const tap_radius = 14.0

pub type Outcome = accepted(Drawn) | refused(Refusal)

data Press { pointer: Int, points: List<Point>, is_reshaping: Bool, is_stroke: Bool = false }

var press: Press? = none

// This is replaced whole at each move. If it were edited in place, drawing would be slower too.
var held: Drag? = none

// These are empty until the press has become a stroke.
pub live points: List<Point> = if @press is some(press)
    and press.is_stroke
    and not press.is_reshaping {
  press.points
} else {
  []
}

// What would happen if the pen were lifted now.
pub live outcome: Outcome? = if @points.is_empty() { none } else { outcome_of(@points) }

pub live dog_being_led: Leash? = match @outcome {
  some(:accepted(Drawn { change: :led(leash), .. })) => leash
  else => none
}

// A drag is dropped if another tab changes the doodle under it.
pub live drag: Drag? = if @held is some(drag) and drag.before.doodle == studio.doodle {
  drag
} else {
  none
}

pub live spans_pulled: List<Int> = @drag?.spans() else []
pub live tip: Point? = @press?.points.last()

fn outcome_of(trail: [Point]) -> Outcome {
  :accepted(draw(studio.surface, trail) catch refusal { return :refused(refusal) })
}

// A second finger is ignored while the first is down.
pub fn put_down(pointer: Int, at: Point) {
  if @press is none or @press?.pointer == pointer {
    @press = Press { pointer, points: [at], is_reshaping: reshaping.is_on }
    @held = none
  }
}

pub fn move(pointer: Int, to: Point) {
  if edit @press is some(press) and press.pointer == pointer {
    press.points.push(to)
    start = copy press.points[0]
    if not press.is_stroke and to.distance_to(start) > tap_radius {
      press.is_stroke = true
      if press.is_reshaping {
        @held = grip_at(studio.surface, start).map(grip => Drag(studio.layout, grip))
        notices.dismiss()
      }
    }

    @held = @held.map(drag => drag.moved_to(to - start))
  }

  if @press is none {
    spotlight.hover(dog_at(studio.layout, to))
  } else if @press?.is_stroke == true {
    spotlight.put_out()
  }
}

// The line that was last drawn stays for a moment, and melts into its braid or fades away.
pub data Trace { points: List<Point>, refusal: Refusal? }

pub var drying: Trace? = none

action dry(trace: Trace) {
  restart if running

  @drying = trace
  await sleep(1200ms)
  @drying = none
}

pub fn lift(pointer: Int) {
  if @press?.pointer != pointer { return }
  start = @press?.points.first() else return
  is_tap = @press?.is_stroke == false
  (result, trail) = (copy @outcome, copy @points)
  if copy @drag is some(drag) { changes.reshape(drag) }
  cancel()
  match result {
    some(:accepted(drawn)) => {
      changes.accept(drawn)
      dry(Trace { points: trail, refusal: none })
    }
    some(:refused(refusal)) => {
      changes.refuse(refusal)
      dry(Trace { points: trail, refusal })
    }
    none => if is_tap { tap(start) }
  }
}

// A tap on a dog picks its leash, and a tap on a braid picks the strand that's there. In Reshape
// it picks the whole stretch.
fn tap(point: Point) {
  if dog_at(studio.layout, point) is some(leash) {
    spotlight.touch(leash)
  } else if reshaping.is_on and spot_at(studio.surface, point) is some(spot) {
    spotlight.select(spot.span)
  } else {
    spotlight.touch(leash_at(studio.surface, point))
  }
}

pub fn lose(pointer: Int) {
  if @press?.pointer == pointer { cancel() }
}

pub fn cancel() { (@press, @held) = (none, none) }

// A half-drawn line, a lit leash and a selection belong to the doodle as it was, so this drops
// them.
pub fn interrupt() {
  cancel()
  spotlight.put_out()
}

// A button that's let go in another window is never reported.
task cancel_on_blur {
  loop {
    await Window.wait_for(["blur"])
    cancel()
  }
}
