// What has been drawn. Every Doodle has enough strands for all its branches, so a change that would
// leave one without is refused.
import ../geometry/line { Line }
import ../geometry/point { Point }
import ../rules/leash { Leash }
import ../rules/network { Ending, Network }
import ../rules/routing { can_spare }
import ../rules/sharing { Shares, share }
import ./draft { Anchor, Draft, Plaiting, Span, Spot }
import ./sheet { Sheet }
import ./turns { opened_out_for }

// Parts of a braid that are fewer steps apart than this can't lie over each other.
const shortest_crossing = 16

// Why a change wasn't made.
pub type Refusal =
  | starts_nowhere
  | too_short
  | no_leash_left
  | none_to_spare
  | goes_in_a_circle
  | no_room

pub type Doodle {
  pub readonly sheet: Sheet,
  pub readonly lines: List<Line>,
  pub readonly shares: Shares,
  pub readonly plaiting: Plaiting,
  is_untouched: Bool,
}
  claim @lines.size == @shares.network.endings.size

// Checks a draft, and changes none of its lines.
pub fn Doodle.of(draft: Draft) -> Doodle {
  spans = draft.in_order()
  network = Network.of(spans.map(span => span.ending)) else fail Refusal.goes_in_a_circle
  shares = share(network) else fail Refusal.none_to_spare
  Doodle {
    sheet: draft.sheet,
    lines: spans.map(span => span.line),
    shares,
    plaiting: draft.plaiting(),
    is_untouched: draft.is_untouched,
  }
}

// This follows each change that can make a braid wider, and the opening of a saved doodle.
pub fn Doodle.with_turns_opened_out(self) -> Doodle {
  lines = List<Line>.filled_by(@lines.size, span => {
    opened_out_for(@shares.counts[span], @lines[span]) else @lines[span]
  })

  Doodle { ..self, lines }
}

pub fn Doodle.blank(sheet: Sheet) -> Doodle {
  Doodle.of(Draft { sheet }) catch _ { panic("a blank page breaks no rule") }
}

pub fn Doodle.with_trunk(sheet: Sheet, line: Line) -> Doodle {
  Doodle.of(Draft { sheet, spans: [Span { line, ending: :dog(:red) }] })
}

pub fn Doodle.is_blank(self) -> Bool { @lines.is_empty() }
pub fn Doodle.endings(self) -> [Ending] { @shares.network.endings }
pub fn Doodle.span_of(self, leash: Leash) -> Int? { Int(try @endings().find(:dog(leash))) }
pub fn Doodle.end_of(self, leash: Leash) -> Point? { @lines[try @span_of(leash)].end().at }
pub fn Doodle.dogs(self) -> List<Leash> { Leash.all.filter(leash => @endings().has(:dog(leash))) }

pub fn Doodle.join_count(self) -> Int { @endings().count(ending => ending is :join(_, :left)) }

// If a span starts at a join, this is the span that comes into it on the left.
pub fn Doodle.left_of_join(self, span: Int) -> Int? { Int(try @endings().find(:join(span, :left))) }

// Whether the visitor has made it, or has changed what the page made.
pub fn Doodle.is_own(self) -> Bool { not @is_blank() and not @is_untouched }

pub fn Doodle.as_untouched(self) -> Doodle { Doodle { ..self, is_untouched: true } }

pub fn Doodle.to_save(self) -> Draft { Draft { ..@draft(), is_untouched: @is_untouched } }

// A draft to change. Whatever comes of it is the visitor's own.
pub fn Doodle.draft(self) -> Draft {
  Draft {
    sheet: @sheet,
    spans: List.filled_by(@lines.size, span => Span {
      line: @lines[span],
      ending: @endings()[span],
    }),
    braids_tight_joins: @plaiting == :current,
  }
}

// The first leash that has no dog on it yet.
pub fn Doodle.spare_leash(self) -> Leash? {
  claim (result is none) == every leash: Leash { @endings().has(:dog(leash)) }
  claim if result is some(leash) { not @endings().has(:dog(leash)) }

  for leash in Leash.all {
    if not @endings().has(:dog(leash)) { return leash }
  }

  none
}

// Adds a branch that has a new dog at its end.
pub fn Doodle.with_branch(self, from: Anchor, line: Line) -> Doodle {
  claim if every leash: Leash { @endings().has(:dog(leash)) } { fails }

  var changed = @draft()
  changed.branch(from, line, @spare_leash() else fail Refusal.no_leash_left)
  Doodle.of(changed).with_turns_opened_out()
}

// Adds a branch that leaves one braid and joins another, or the same one further on.
pub fn Doodle.with_link(self, from: Anchor, line: Line, to: Anchor) -> Doodle {
  if from.spot == to.spot or @is_before(to.spot, from.spot) { fail Refusal.goes_in_a_circle }
  var changed = @draft()
  changed.link(from, line, to)
  Doodle.of(changed).with_turns_opened_out()
}

// Whether a link could go from one span to another, or further along the same one. It can't lead
// back toward the hand, and a leash has to be spared for it.
pub fn Doodle.can_link(self, from: Int, to: Int) -> Bool {
  not @comes_to(to, from) and can_spare(@shares.network, @shares.counts, from, to)
}

// The same doodle in another shape, which is the visitor's own.
pub fn Doodle.with_lines(self, take lines: List<Line>) -> Doodle {
  require lines.size == @lines.size
  claim identical(result.shares, @shares)

  Doodle { ..self, lines, is_untouched: false }
}

pub fn Doodle.with_line(self, span: Int, line: Line) -> Doodle {
  var lines = copy @lines
  lines[span] = line
  @with_lines(lines)
}

// Makes a span that ends at a dog longer.
pub fn Doodle.with_lead(self, span: Int, line: Line) -> Doodle {
  @with_line(span, @lines[span].then(line))
}

// The chosen dog takes the lit dog's place. If it was already out, the lit dog takes its old one.
pub fn Doodle.with_dog_changed(self, lit: Leash, chosen: Leash) -> Doodle {
  claim result.endings().size == @endings().size
  claim every span, before in @endings() {
    result.endings()[span] == match before {
      :dog(leash) if leash == lit => Ending.dog(chosen)
      :dog(leash) if leash == chosen => Ending.dog(lit)
      else => before
    }
  }

  // Nothing moves.
  claim identical(result.lines, @lines) and result.shares.counts == @shares.counts
  claim result.sheet == @sheet and result.plaiting == @plaiting

  Doodle { ..self, shares: @shares.with_swap(lit, chosen), is_untouched: false }
}

// Whether someone who walks from one spot toward the dogs could come to the other.
pub fn Doodle.is_before(self, one: Spot, other: Spot) -> Bool {
  if one.span == other.span { one.index < other.index } else { @comes_to(one.span, other.span) }
}

// Whether there's a way from the end of one span to the start of another.
fn Doodle.comes_to(self, from: Int, to: Int) -> Bool {
  var reached: List<Int> = [from]
  for span in from + 1..=to {
    if reached.any(earlier => @endings()[earlier].leads_to(span)) { reached.push(span) }
  }

  from != to and reached.has(to)
}

// Whether a braid goes straight on from one spot to the other, without coming round to cross
// itself.
pub fn Doodle.are_close_along(self, one: Spot, other: Spot) -> Bool {
  if one.span > other.span { return @are_close_along(other, one) }
  if one.span == other.span { return (one.index - other.index).abs() < shortest_crossing }
  @endings()[one.span].leads_to(other.span)
    and @lines[one.span].steps() - one.index + other.index < shortest_crossing
}
