// Which leash is lit. Resting the pointer on a dog gives a glimpse, and touching it keeps it lit.
import ../rules/leash { Leash }
import ./studio

var touched: Leash? = none
pub var hovered: Leash? = none

pub live chosen: Leash? = if_present(@touched)
pub live lit: Leash? = if @chosen is some(leash) { leash } else { if_present(@hovered) }

fn if_present(leash: Leash?) -> Leash? {
  if studio.doodle.span_of(try leash) is none { none } else { leash }
}

pub fn hover(leash: Leash?) { @hovered = leash }

// Touching the lit dog again, or the grass, puts the light out.
pub fn touch(leash: Leash?) {
  @touched = if leash == @chosen { none } else { leash }
  @hovered = none
  studio.dismiss_notice()
}

pub fn put_out() { (@touched, @hovered) = (none, none) }
