// Turns a saved draft back into a doodle. It may have been edited by hand, so nothing is trusted.
import ../geometry/line { Line, step }
import ../rules/network { Network }
import ./doodle { Doodle }
import ./draft { Draft }

pub fn restore(saved: Draft) -> Doodle? {
  if Network.of(saved.spans.map(span => span.ending)) is none or not is_unbroken(saved) {
    return none
  }

  Doodle.of(saved).with_turns_opened_out() catch _ { return none }
}

// The lines start at the hand, and there's no gap in one or between one and the next.
fn is_unbroken(saved: Draft) -> Bool {
  if saved.spans.first() is some(trunk) and trunk.line.start().at != saved.sheet.hand {
    return false
  }

  for span in saved.spans {
    if not has_short_steps(span.line) { return false }
    for number, next in saved.spans {
      if span.ending.leads_to(number) and next.line.start() != span.line.end() { return false }
    }
  }

  true
}

fn has_short_steps(line: Line) -> Bool {
  every index in 0..line.steps() {
    line.poses[index].at.distance_to(line.poses[index + 1].at) < 2.0 * step
  }
}
