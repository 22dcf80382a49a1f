// Helpers that save a doodle as the page does, and open it again.
import json

import ../doodle/doodle { Doodle }
import ../doodle/draft { Draft }
import ../doodle/restoring { restore }

pub fn reopened(doodle: Doodle) -> Doodle { opened(json.encode(doodle.to_save())) }

// The doodle as it comes back from a page that didn't yet make joins braid.
pub fn saved_long_ago(doodle: Doodle) -> Doodle {
  opened(json.encode(doodle.draft()).replace(`,"braids_tight_joins":true`, ""))
}

fn opened(text: Str) -> Doodle {
  restore(json.decode<Draft>(text)) else panic("it didn't open")
}
