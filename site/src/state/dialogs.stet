// The page's two dialogs: whether each is open, and what choosing in it does.
import ../doodle/doodle { Doodle }
import ../rules/leash { Leash }
import ./changes
import ./pen
import ./spotlight
import ./studio

// The gallery is where an earlier doodle is chosen.
pub var shows_gallery = false

pub fn open_gallery() { @shows_gallery = true }
pub fn close_gallery() { @shows_gallery = false }

pub fn choose_doodle(doodle: Doodle) {
  close_gallery()
  changes.open(doodle)
  pen.interrupt()
}

// The kennel is where a dog is chosen for the lit one's place.
data Visit { lit: Leash, outside_changes: Int }

var visit: Visit? = none

// The dog that would be replaced, while the kennel is open. Another tab's change closes it for
// good, even if that dog is still there or the change is undone.
pub live dog_to_change: Leash? = if @visit?.outside_changes == studio.outside_changes {
  @visit?.lit
} else {
  none
}

pub fn open_kennel(lit: Leash) {
  pen.cancel()
  @visit = Visit { lit, outside_changes: studio.outside_changes }
}

pub fn close_kennel() { @visit = none }

pub fn choose_dog(chosen: Leash) {
  studio.catch_up()
  if copy @dog_to_change is some(lit) and lit != chosen {
    spotlight.touch(chosen)
    changes.change_dog(lit, chosen)

    // The face that had the focus may have left the row.
    Window.focus("face-{chosen.name}")
  }

  close_kennel()
}
