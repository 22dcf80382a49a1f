// A doodle that's being changed, or that has been saved. Its spans are in no particular order, and
// it keeps no rules until `Doodle.of` has accepted it.
import json { Json }

import ../geometry/line { Line }
import ../rules/leash { Leash }
import ../rules/network { Ending, Side }
import ./sheet { Sheet }

pub data Span { line: Line, ending: Ending }
pub Span is Json

// A place on one of the spans' lines.
pub data Spot { span: Int, index: Int }

// Where a branch meets a braid, and on which of the braid's sides.
pub data Anchor { spot: Spot, side: Side }

// The trunk is always the first span.
pub data Draft {
  sheet: Sheet,
  spans: List<Span> = [],

  // Whether it has the current Plaiting. This is saved, so it keeps the name of the first rule that
  // went by it.
  braids_tight_joins: Bool = false,

  // Whether it's a sample or a surprise, just as the page made it.
  is_untouched: Bool = false,
}

pub Draft is Json

// A doodle that was saved before joins had to braid keeps its original look, until one of its
// junctions is added or taken out. That differs in two ways:
//
// - A join in a tight turn may have too few rows for its sides to cross (`rows_owed`).
// - The strands at either end of a span close up over four rows, however long those are, and not
//   within a set distance (`lane_width_at`).
pub table Plaiting | braids_tight_joins: Bool | closes_up_by_distance: Bool {
  original         | false                    | false
  current          | true                     | true
}

pub fn Draft.plaiting(self) -> Plaiting {
  if @braids_tight_joins { :current } else { :original }
}

fn Draft.add(edit self, take span: Span) -> Int {
  @spans.push(span)
  @spans.size - 1
}

// The first part keeps the span's number, so that whatever led to it still does. The caller has to
// give it a new ending. Returns the number of the second part.
fn Draft.split(edit self, spot: Spot) -> Int {
  whole = copy @spans[spot.span]
  @spans[spot.span].line = whole.line.part(0, spot.index)
  @add(Span { line: whole.line.part(spot.index, whole.line.steps()), ending: whole.ending })
}

fn Draft.fork(edit self, from: Anchor, take branch: Span) {
  @braids_tight_joins = true
  rest = @split(from.spot)
  added = @add(branch)
  @spans[from.spot.span].ending = match from.side {
    :left => :fork(added, rest)
    :right => :fork(rest, added)
  }
}

pub fn Draft.branch(edit self, from: Anchor, line: Line, leash: Leash) {
  @fork(from, Span { line, ending: :dog(leash) })
}

// If both anchors are on one span, `from` has to come first.
pub fn Draft.link(edit self, from: Anchor, line: Line, to: Anchor) {
  joined = @split(to.spot)
  @spans[to.spot.span].ending = :join(joined, to.side.opposite())
  @fork(from, Span { line, ending: :join(joined, to.side) })
}

// Takes out a span that starts at a fork, and mends the junctions at its ends. The spans that are
// left are then in order.
pub fn Draft.cut(edit self, span: Int) {
  @braids_tight_joins = true
  if copy @spans[span].ending is :join(into, side) {
    partner = @spans.find_where(other => other.ending == :join(into, side.opposite()))
    @absorb(partner else panic("a join has two sides"), into)
  }

  for stem in 0..@spans.size {
    if copy @spans[stem].ending is :fork(left, right) and (span == left or span == right) {
      @absorb(stem, if span == left { right } else { left })
      break
    }
  }

  @spans = @in_order()
}

// Takes out every span that isn't kept, and mends the junctions that are left with one arm. The
// spans have to be in order, and each that's kept has to be on a kept way from the hand to a dog.
pub fn Draft.keep(edit self, is_kept: [Bool]) {
  @braids_tight_joins = true
  endings = @spans.map(span => span.ending)
  for span, ending in reverse endings {
    if not is_kept[span] { continue }
    match ending {
      :dog(_) => {}
      :fork(left, right) => if is_kept[left] != is_kept[right] {
        @absorb(span, if is_kept[left] { left } else { right })
      }
      :join(into, side) => {
        partner = endings.find(:join(into, side.opposite())) else panic("a join has two sides")
        if not is_kept[partner] { @absorb(span, into) }
      }
    }
  }

  @spans = @in_order()
}

fn Draft.absorb(edit self, span: Int, next: Int) {
  @spans[span] = Span {
    line: @spans[span].line.then(@spans[next].line),
    ending: @spans[next].ending,
  }
}

// Numbers the spans so that each leads only to later ones, and drops any that can't be reached.
// If they go round in a circle there's no such order, and the result won't be a network.
pub fn Draft.in_order(self) -> List<Span> {
  if @spans.is_empty() { return [] }
  var seen = Set<Int>(), order = List<Int>()
  @visit(0, edit seen, edit order)
  order.reverse()
  numbers = Map.of(List<Int>.filled_by(order.size, at => at), at => (order[at], at))
  order.map(span => Span {
    line: @spans[span].line,
    ending: match @spans[span].ending {
      :dog(leash) => :dog(leash)
      :fork(left, right) => :fork(numbers[left], numbers[right])
      :join(into, side) => :join(numbers[into], side)
    },
  })
}

// Lists a span after all those that it leads to.
fn Draft.visit(self, span: Int, edit seen: Set<Int>, edit finished: List<Int>) {
  if seen.has(span) { return }
  seen.add(span)
  match @spans[span].ending {
    :dog(_) => {}
    :fork(left, right) => for next in [right, left] { @visit(next, edit seen, edit finished) }
    :join(into, _) => @visit(into, edit seen, edit finished)
  }

  finished.push(span)
}
