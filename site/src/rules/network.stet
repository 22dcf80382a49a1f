// How a doodle is connected, with no geometry. A span is a stretch of braid that has no junction
// inside it. Spans are numbered from the trunk, which is 0, and only lead to higher numbers.
import json { Json }

import ./leash { Leash }

// A side is as seen by someone who walks from the hand toward the dogs.
pub type Side = left | right
pub Side is Json

pub fn Side.opposite(self) -> Side {
  if self == :left { :right } else { :left }
}

// What a span comes to. At a join, two spans arrive side by side and go on as one.
pub type Ending = dog(leash: Leash) | fork(left: Int, right: Int) | join(into: Int, side: Side)
pub Ending is Json

pub fn Ending.leads_to(self, span: Int) -> Bool {
  match self {
    :dog(_) => false
    :fork(left, right) => span == left or span == right
    :join(into, _) => span == into
  }
}

pub type Network { pub readonly endings: List<Ending> }
  claim is_sound(@endings)

// Returns none unless the spans fit together into one braid that leads away from the hand.
pub fn Network.of(endings: [Ending]) -> Network? {
  claim (result is not none) == is_sound(endings)
  claim if result is some(network) { network.endings == endings }

  if is_sound(endings) { Network { endings } } else { none }
}

// Two dogs swap places. If only one of them is out, the other takes its place.
pub fn Network.with_swap(self, one: Leash, other: Leash) -> Network {
  Network {
    endings: @endings.map(ending => match ending {
      :dog(leash) => Ending.dog(leash.swapped(one, other))
      else => ending
    }),
  }
}

pub fn is_sound(endings: [Ending]) -> Bool {
  every span in 0..endings.size {
    leads_onward(endings, span)
      and (span == 0 or any earlier in 0..span { endings[earlier].leads_to(span) })
      and every other in 0..span { not clash(endings[span], endings[other]) }
  }
}

fn leads_onward(endings: [Ending], span: Int) -> Bool {
  require 0 <= span < endings.size

  match endings[span] {
    :dog(_) => true
    :fork(left, right) =>
      span < left < endings.size and span < right < endings.size and left != right
    :join(into, side) => span < into < endings.size and endings.has(:join(into, side.opposite()))
  }
}

// Two spans can't end at the same dog, nor lead to the same span unless they join to do it.
fn clash(one: Ending, other: Ending) -> Bool {
  match one {
    :dog(_) => other == one
    :fork(left, right) => other.leads_to(left) or other.leads_to(right)
    :join(into, side) => other.leads_to(into) and other != :join(into, side.opposite())
  }
}
