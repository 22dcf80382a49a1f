// The visitor's own doodles that have been replaced on the page. They're kept in the browser.
import storage

import ../doodle/doodle { Doodle }
import ../doodle/draft { Draft }
import ../doodle/restoring { restore }
import ../rules/shelf

live saved = storage.slot<List<Draft>>("earlier-doodles", [])

// Newest first.
pub live doodles = @saved.value.filter_map(restore)

pub fn put_by(doodle: Doodle, opened: Doodle) {
  @saved.read_again()
  @saved.set(shelf.put_by(@doodles, doodle, opened).map(it => it.to_save()))
}
