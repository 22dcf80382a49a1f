// What the toolbar and the keyboard can do.
import widgets/shortcuts { Keys }

import ./changes
import ./dialogs
import ./earlier
import ./history
import ./keepsake
import ./pen
import ./reshaping
import ./spotlight
import ./studio

pub table Command | label: Str        | keys: Keys {
  undo            | "Undo"            | "mod+z"
  redo            | "Redo"            | "mod+shift+z"
  add_dog         | "Add a dog"       | "a"
  surprise        | "Surprise me"     | "s"
  reshape         | "Reshape"         | "r"
  counts          | "Counts"          | "c"
  save            | "Save picture"    | ""
  change_dog      | "Change dog"      | "d"
  send_home       | "Send home"       | "delete"
  cut             | "Cut"             | "delete"
  earlier         | "Earlier doodles" | ""
  start_over      | "Start over"      | ""
}

pub fn is_available(command: Command) -> Bool {
  match command {
    :undo => history.can_undo
    :redo => history.can_redo
    :add_dog => studio.doodle.spare_leash() is not none
    :surprise | :counts => true
    :change_dog | :send_home => spotlight.chosen is not none
    :cut => spotlight.selected is not none
    :earlier => not earlier.doodles.is_empty()
    :reshape | :save | :start_over => not studio.doodle.is_blank()
  }
}

pub var shows_counts = false

pub fn run(command: Command) {
  if not is_available(command) { return }
  match command {
    :undo => changes.undo()
    :redo => changes.redo()
    :add_dog => changes.add_dog()
    :surprise => changes.surprise()
    :reshape => reshaping.toggle()
    :counts => @shows_counts = not @shows_counts
    :save => keepsake.download()
    :change_dog => if spotlight.chosen is some(leash) { dialogs.open_kennel(leash) }
    :send_home => if spotlight.chosen is some(leash) { changes.send_home(leash) }
    :cut => if spotlight.selected is some(span) { changes.cut(span) }
    :earlier => dialogs.open_gallery()
    :start_over => changes.start_over()
  }

  // These four leave the doodle and the pen's mode as they were.
  if command is not (:counts | :save | :earlier | :change_dog) { pen.interrupt() }
}

var listener = shortcuts.Listener()

pub fn press_key(event: KeyEvent) {
  if event.key == "Escape" { pen.interrupt() }

  // Cut and Send home share a key.
  idle: Command = if is_available(:cut) { :send_home } else { :cut }
  offered = Command.all
    .filter(id => id != idle)
    .map(id => shortcuts.Command { id, label: id.label, keys: id.keys })
  command = @listener.press(event, offered) else return

  // A command that could repeat without end would push the doodle out of the history.
  if not event.repeat or command is (:undo | :redo | :add_dog) { run(command) }
}
