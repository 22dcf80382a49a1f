// Whether Reshape is on.
import ./notices
import ./studio

var is_pressed = false

pub live is_on = @is_pressed and not studio.doodle.is_blank()

pub fn toggle() {
  @is_pressed = not @is_pressed
  notices.dismiss()
}

// A blank page turns it off, so it's still off when the next doodle comes.
task turn_off {
  run while studio.doodle.is_blank()

  @is_pressed = false
}
