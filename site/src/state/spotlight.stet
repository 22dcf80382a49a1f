// Which leash is lit. Resting the pointer on a dog gives a glimpse, and touching it keeps it lit.
// In Reshape, a stretch can be selected instead.
import ../geometry/line { Line }
import ../rules/cutting { stranded_by }
import ../rules/leash { Leash }
import ./notices
import ./studio

// A stretch is known by its line too, since another tab's change could give its number to another.
type Choice = dog(leash: Leash) | stretch(span: Int, line: Line)

var touched: Choice? = none
pub var hovered: Leash? = none

pub live chosen: Leash? = if @touched is some(:dog(leash)) { if_present(leash) } else { none }
pub live lit: Leash? = if @chosen is some(leash) { leash } else { if_present(@hovered) }

pub live selected: Int? = match @touched {
  some(:stretch(span, line)) if studio.doodle.lines.get(span) == line => span
  else => none
}

// The dogs that would go home if the selected stretch were cut.
pub live leaving: List<Leash> = if @selected is some(span) {
  stranded_by(studio.doodle.shares.network, span)
} else {
  []
}

fn if_present(leash: Leash?) -> Leash? {
  if studio.doodle.span_of(try leash) is none { none } else { leash }
}

pub fn hover(leash: Leash?) { @hovered = leash }

// Touching the lit dog again, or the grass, puts the light out.
pub fn touch(leash: Leash?) {
  choose(if leash == @chosen { none } else { leash.map(it => Choice.dog(it)) })
}

pub fn select(span: Int) {
  choose(if span == @selected { none } else { Choice.stretch(span, studio.doodle.lines[span]) })
}

fn choose(choice: Choice?) {
  @touched = choice
  @hovered = none
  notices.dismiss()
}

pub fn put_out() { (@touched, @hovered) = (none, none) }
