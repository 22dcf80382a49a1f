// The visitor's own doodles that have been replaced on the page. They're kept in the browser.
import storage

import ../doodle/doodle { Doodle }
import ../doodle/draft { Draft }
import ../doodle/restoring { restore }
import ../rules/shelf

live saved = storage.slot<List<Draft>>("earlier-doodles", [], shows_notice: false)

// Newest first.
pub live doodles = @saved.value.filter_map(restore)

// Returns how many of the oldest were dropped for want of room. If the doodle doesn't fit even by
// itself, it returns none, and the list stays as it was.
pub fn put_by(doodle: Doodle, opened: Doodle) -> Int? {
  @saved.read_again()
  before = copy @saved.value
  places = shelf.staying(@doodles.size, @doodles.find(doodle), @doodles.find(opened))
  wanted = [doodle.to_save()].list() + places.map(at => @doodles[at].to_save())
  for dropped in 0..wanted.size {
    @saved.set(wanted[..wanted.size - dropped].list())
    if not @saved.has_failed { return dropped }
  }

  @saved.set(before)
  none
}

// Drops the oldest, one by one, until something else can be saved, and returns how many that took.
// If it's no help, it returns none, and the list stays as it was.
pub fn make_room(try_to_save: fn() -> Bool) -> Int? {
  @saved.read_again()
  before = copy @saved.value
  for dropped in 1..=before.size {
    @saved.set(before[..before.size - dropped].list())
    if try_to_save() { return dropped }
  }

  @saved.set(before)
  none
}
