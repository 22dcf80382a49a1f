// Keeps one dog from hiding another.
import ../geometry/line { Line, step }
import ../rules/leash { Leash }
import ./doodle { Doodle }
import ./nudges { collars_of }

// The least distance from one collar to another.
const dog_gap = 60.0

// Each of these dogs walks straight on until it's clear of all the others. If two of them are too
// near each other, it's the later one that walks.
pub fn walked_clear(doodle: Doodle, walkers: [Leash]) -> Doodle {
  var walked = copy doodle
  while last_crowded(walked, walkers) is some(leash) {
    span = walked.span_of(leash) else panic("the dog is in the doodle")
    end = walked.lines[span].end()
    walked = walked.with_lead(span, Line { poses: [end, end.advanced(step, 0.0)] })
  }

  walked
}

fn last_crowded(doodle: Doodle, walkers: [Leash]) -> Leash? {
  collars = collars_of(doodle)
  walkers.last_where(leash => {
    collars.any((other, at) => other != leash and at.distance_to(collars[leash]) < dog_gap)
  })
}
