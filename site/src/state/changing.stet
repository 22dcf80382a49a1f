// The choice of a dog to put in the lit one's place.
import ../rules/leash { Leash }
import ./changes
import ./pen
import ./spotlight
import ./studio

data Offer { lit: Leash, outside_changes: Int }

var offer: Offer? = none

// The dog that would be replaced, while the choice is open. Another tab's change closes it for
// good, even if that dog is still there or the change is undone.
pub live lit: Leash? = if @offer?.outside_changes == studio.outside_changes {
  @offer?.lit
} else {
  none
}

pub fn open(lit: Leash) {
  pen.cancel()
  @offer = Offer { lit, outside_changes: studio.outside_changes }
}

pub fn close() { @offer = none }

pub fn choose(chosen: Leash) {
  studio.catch_up()
  if copy @lit is some(lit) and lit != chosen {
    spotlight.touch(chosen)
    changes.change_dog(lit, chosen)

    // The face that had the focus may have left the row.
    Window.focus("face-{chosen.name}")
  }

  close()
}
