// The steps of Undo and Redo. Each is a whole doodle.
import extra/undo { History }

import ../doodle/doodle { Doodle }

var steps = History<Doodle>.new(max_steps: 200)

pub live can_undo = @steps.can_undo()
pub live can_redo = @steps.can_redo()

// Each of these three takes the doodle that's about to leave the page.
pub fn record(doodle: Doodle) { @steps.record(doodle) }

pub fn step_back_from(take doodle: Doodle) -> Doodle {
  @steps.undo(edit doodle)
  doodle
}

pub fn step_on_from(take doodle: Doodle) -> Doodle {
  @steps.redo(edit doodle)
  doodle
}

pub fn forget() { @steps.clear() }
