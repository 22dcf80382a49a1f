// Sending a dog home takes its leash out of the doodle, and a cut takes out a span.
import ../rules/cutting { left_by, stranded_by }
import ../rules/leash { Leash }
import ../rules/network { Network }
import ../rules/routing { route_dogs }
import ./doodle { Doodle }
import ./draft { Draft }

pub fn without(doodle: Doodle, leash: Leash) -> Doodle {
  span = doodle.span_of(leash) else return doodle
  if span == 0 { return Doodle.blank(doodle.sheet) }

  var draft = doodle.draft()
  draft.cut(span)
  unpicked(draft)
}

// The leashes take another way if there is one, and a dog that has none goes home.
pub fn severed(doodle: Doodle, span: Int) -> Doodle {
  is_left = left_by(doodle.shares.network, span)
  var rest = Doodle.blank(doodle.sheet)
  if is_left[0] {
    var draft = doodle.draft()
    draft.keep(is_left)
    rest = unpicked(draft)
  }

  leaving = stranded_by(doodle.shares.network, span)
  if rest.dogs() != doodle.dogs().filter(leash => not leaving.has(leash)) {
    panic("a cut sends home just the dogs that it strands")
  }

  rest
}

// A link that's left without a strand is unpicked.
fn unpicked(take draft: Draft) -> Doodle {
  while empty_link(draft) is some(link) { draft.cut(link) }
  Doodle.of(draft).with_turns_opened_out() catch _ { panic("every span that's left has a strand") }
}

// Any run of empty spans starts at a fork and stops at a join, so one of them does both.
fn empty_link(draft: Draft) -> Int? {
  endings = draft.spans.map(span => span.ending)
  counts = route_dogs(Network.of(endings) else panic("a cut leaves a network"))
  for span, ending in endings {
    is_from_fork = endings.any(earlier => earlier is :fork(_, _) and earlier.leads_to(span))
    if counts[span] == 0 and is_from_fork and ending is :join(_, _) { return span }
  }

  none
}
