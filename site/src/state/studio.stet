// The doodle that's on the page. It's kept in the browser, and is the same in every tab.
import storage

import ../doodle/doodle { Doodle }
import ../doodle/draft { Draft }
import ../doodle/layout { Layout }
import ../doodle/restoring { restore }
import ../doodle/sheet { Sheet }
import ../drawing/sample { sample }
import ../picture/surface { Surface }
import ../words { Shortage }
import ./earlier
import ./history
import ./notices

live saved =
  storage.slot<Draft?>("doodle", none, shows_notice: false, on.outside_change: follow_other_tab())

pub var doodle = saved_doodle()
pub live layout = Layout.of(@doodle)
pub live surface = Surface.of(@layout)

// How many times another tab has changed the doodle.
pub var outside_changes = 0

pub fn sheet_for_window() -> Sheet {
  (width, height) = Window.size()
  if width < height { :tall } else { :wide }
}

// A blank page takes the shape of the window that it's opened in.
fn saved_doodle() -> Doodle {
  if @saved.value is some(draft) and restore(draft) is some(found) {
    return if found.is_blank() { Doodle.blank(sheet_for_window()) } else { found }
  }

  sample(sheet_for_window())
}

// Puts a doodle on the page, and saves it. If the browser is full, it comes before earlier ones.
pub fn show(take next: Doodle) -> Shortage {
  @doodle = next
  if try_to_save() { return Shortage {} }
  dropped = earlier.make_room(() => try_to_save())
  Shortage { dropped: dropped else 0, is_unsaved: dropped is none }
}

fn try_to_save() -> Bool {
  @saved.set(@doodle.to_save())
  not @saved.has_failed
}

// A tab that was asleep may not have heard of the doodle that it's about to save over.
pub fn catch_up() { @saved.read_again() }

// The history is forgotten, or Undo would erase the other tab's work.
fn follow_other_tab() {
  @doodle = saved_doodle()
  @outside_changes += 1
  history.forget()
  notices.dismiss()
}
