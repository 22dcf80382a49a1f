// Why a drag stops short. Each is judged against the doodle as it was when the drag began, so a
// flaw that was already there stops nothing.
import ../geometry/curls { adds_a_curl }
import ../geometry/line { Line, step }
import ../geometry/trail
import ../rules/braid { rows_to_cross }
import ../rules/leash { leash_count }
import ./handles { handle_clearance }
import ./layout { Layout }
import ./room { can_braid, dog_clearance, hand_clearance }
import ./turns { is_bunched, is_too_tight_for_twelve }

pub type Snag = bunches | curls | no_room_to_plait | too_short | crowds

pub fn snag_in(before: Layout, after: Layout, pulled: [Int]) -> Snag? {
  for span in pulled {
    (old_line, line) = (before.doodle.lines[span], after.doodle.lines[span])
    is_after_join = after.doodle.left_of_join(span) is not none
    if is_after_join and loses_room(old_line, line) { return :no_room_to_plait }
    (fewest_steps, snag) = match after.doodle.endings()[span] {
      :dog(_) => (dog_clearance, Snag.too_short)
      _ if span == 0 => (hand_clearance, Snag.too_short)
      else => (handle_clearance, Snag.crowds)
    }

    if gets_shorter_than(fewest_steps, old_line, line) { return snag }
    if adds_a_curl(old_line, line) { return :curls }
  }

  // A line that isn't pulled may still be shifted.
  for span, line in after.doodle.lines {
    if is_too_tight_for_twelve(line) and not is_too_tight_for_twelve(before.doodle.lines[span]) {
      return :bunches
    }
  }

  // These go by the braids as they're seen.
  for span, strands in after.doodle.shares.counts {
    if is_braided_join(before, span) and not is_braided_join(after, span) {
      return :no_room_to_plait
    }

    if is_bunched(after.spines[span], strands) and not is_bunched(before.spines[span], strands) {
      return :bunches
    }
  }

  none
}

// A line's steps aren't all quite the usual length, so it's measured too.
fn gets_shorter_than(steps: Int, before: Line, after: Line) -> Bool {
  after.steps() < min(steps, before.steps())
    or true_length(after) < min(F64(steps) * step, true_length(before) - 0.01)
}

fn true_length(line: Line) -> F64 { trail.length(line.poses.map(pose => pose.at)) }

// Any braid may grow wide, so a join keeps whatever room it has for that.
fn loses_room(before: Line, after: Line) -> Bool {
  [1, leash_count].any(strands => {
    can_braid(before, 0, before.steps(), strands)
      and not can_braid(after, 0, after.steps(), strands)
  })
}

fn is_braided_join(layout: Layout, span: Int) -> Bool {
  left = layout.doodle.left_of_join(span) else return false
  layout.weave.braids[span].rows() >= rows_to_cross(layout.weave.braids[left].count)
}
