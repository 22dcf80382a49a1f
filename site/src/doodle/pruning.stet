// Sending a dog home takes its leash out of the doodle.
import ../rules/leash { Leash }
import ../rules/network { Network }
import ../rules/routing { route_dogs }
import ./doodle { Doodle }
import ./draft { Draft }

// A link that's left without a strand is unpicked too.
pub fn without(doodle: Doodle, leash: Leash) -> Doodle {
  span = doodle.span_of(leash) else return doodle
  if span == 0 { return Doodle.blank(doodle.sheet) }

  var draft = doodle.draft()
  draft.cut(span)
  while empty_link(draft) is some(link) { draft.cut(link) }
  Doodle.of(draft) catch _ { panic("every span that's left has a strand") }
}

// Any run of empty spans starts at a fork and stops at a join, so one of them does both.
fn empty_link(draft: Draft) -> Int? {
  endings = draft.spans.map(span => span.ending)
  counts = route_dogs(Network.of(endings) else panic("a cut leaves a network"))
  for span, ending in endings {
    is_from_fork = endings.any(earlier => earlier is :fork(_, _) and earlier.leads_to(span))
    if counts[span] == 0 and is_from_fork and ending is :join(_, _) { return span }
  }

  none
}
