// The doodle that's on the page, and the changes that can be made to it.
import extra/undo { History }

import ../doodle/doodle { Doodle, Refusal }
import ../doodle/layout { Layout }
import ../doodle/sample { sample }
import ../doodle/sheet { Sheet }
import ../doodle/stroke { Drawn }
import ../words

pub data Notice { text: Text, is_refusal: Bool = false }

pub var doodle = sample(sheet_for_window())
pub live layout = Layout.of(@doodle)
pub var history = History<Doodle>.new(max_steps: 200)

// What came of the last thing that was tried.
pub var notice: Notice? = none

fn sheet_for_window() -> Sheet {
  (width, height) = Window.size()
  if width < height { :tall } else { :wide }
}

fn change_to(changed: Doodle) {
  @history.record(@doodle)
  @doodle = changed
  @notice = none
}

pub fn undo() {
  @history.undo(edit @doodle)
  @notice = none
}

pub fn redo() {
  @history.redo(edit @doodle)
  @notice = none
}

pub fn accept(drawn: Drawn) {
  change_to(drawn.doodle)
  @notice = Notice { text: words.news(drawn.doodle, drawn.change) }
}

pub fn refuse(refusal: Refusal) {
  @notice = Notice { text: words.reason(refusal), is_refusal: true }
}

pub fn dismiss_notice() { @notice = none }

pub fn start_over() { change_to(Doodle.blank(sheet_for_window())) }
