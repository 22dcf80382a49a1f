// How tightly a braid may turn. If a turn is too tight for a braid's width, the strands on its
// inside bunch up. Dogs come and go, so any line may one day have all twelve leashes.
//
// A line that's drawn needs no check, since steering.stet never turns more tightly than
// `turn_radius`. This file has the rules for lines that are dragged, and for those that were saved.
import ../geometry/line { Line }
import ../geometry/steering { turn_radius }
import ../geometry/wire { opened_out }
import ../rules/leash { leash_count }
import ./lanes { reach_of }
import ./rows { is_too_tight }

// A drag bends a line no further than this radius. Twelve strands can take that, with some to spare
// for being nudged aside.
pub const least_radius = 67.0

// A braid that has up to this many strands is a thin one.
const most_thin_strands = leash_count / 2

// No drag may make this true of a line, however few strands it has now.
pub fn is_too_tight_for_twelve(line: Line) -> Bool { is_too_tight(line, reach_of(leash_count)) }

// Nor may a drag make this true of a braid as it's seen, once it's been nudged. A thin braid is
// judged as the widest thin one, so that it can't be kinked.
pub fn is_bunched(spine: Line, strands: Int) -> Bool {
  is_too_tight(spine, reach_of(max(strands, most_thin_strands)))
}

// A saved line may have a turn that's tighter than a drag can now make. That stays while its braid
// is thin, and is then opened out. This is none if there's no need to, or no room.
pub fn opened_out_for(strands: Int, line: Line) -> Line? {
  if strands <= most_thin_strands or not is_too_tight_for_twelve(line) { return none }
  opened_out(line, turn_radius)
}
