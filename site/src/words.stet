// The sentences that the page says about a doodle.
import ./doodle/doodle { Doodle, Refusal }
import ./doodle/snags { Snag }
import ./drawing/stroke { Change }
import ./picture/breed { breed_on }
import ./rules/journey { Journey, journey_of }
import ./rules/leash { Leash }
import ./rules/plait { plait_for }
import ./rules/weave { Weave }

pub fn hint(doodle: Doodle) -> Str {
  if doodle.is_blank() { return "Start at the walker’s hand, and draw a line." }
  "Draw out from a braid to add a dog, or from braid to braid to join them. Touch a dog to light its leash."
}

pub const reshaping_hint =
  "Drag a stretch to bend it, or a dog or a handle to move it. Touch a stretch to cut it."

pub fn full_name(leash: Leash) -> Text { "{leash.dog} the {breed_on(leash).title}" }

pub fn trace(weave: Weave, leash: Leash) -> Text {
  Journey { forks, joins, overs, unders } = journey_of(weave, leash)
  if forks == 0 { return "{full_name(leash)} has the walker all to itself." }
  "{full_name(leash)} is on the {leash.name} leash. It passes {forks.with_noun("fork", "forks")}"
    + (if joins == 0 { "" } else { " and {joins.with_noun("join", "joins")}" })
    + ", and is plaited over {overs.with_noun("time", "times")} and under {unders}."
}

pub fn news(doodle: Doodle, change: Change) -> Text {
  count = doodle.shares.counts[0]
  match change {
    :began => "Off they go! Now draw a branch from anywhere along it."
    :branched(leash) => "{full_name(leash)} takes the {leash.name} leash. The walker now holds {count}, in a {plait_for(count).title}."
    :linked => "The leashes part, and braid together again."
    :led(leash) => "{leash.dog} trots on."
  }
}

pub fn farewell(leash: Leash, before: Doodle, after: Doodle) -> Text {
  if after.join_count() == before.join_count() { return "{leash.dog} has gone home." }
  "{leash.dog} has gone home, and a branch that needed the leash has been unpicked."
}

// What's said of a dog that could be chosen for the lit one's place.
pub fn choice_note(doodle: Doodle, lit: Leash, leash: Leash) -> Str {
  if leash == lit { return "here now" }
  if doodle.span_of(leash) is none { "" } else { "swaps places" }
}

pub fn dog_changed(lit: Leash, chosen: Leash, after: Doodle) -> Text {
  if after.span_of(lit) is not none { return "{full_name(chosen)} swaps places with {lit.dog}." }
  "{full_name(chosen)} takes {lit.dog}’s place, on the {chosen.name} leash."
}

pub fn cut_offered(leaving: [Leash]) -> Text {
  if leaving.is_empty() {
    return "Cut this stretch, and its leashes will take another way."
  }

  "Cut this stretch, and {names_of(leaving)} will go home."
}

pub fn cut_made(before: Doodle, after: Doodle) -> Text {
  gone = before.dogs().filter(leash => after.span_of(leash) is none)
  if gone.is_empty() {
    return "The stretch is cut, and its leashes take another way."
  }

  "{names_of(gone)} {if gone.size == 1 { "has" } else { "have" }} gone home."
}

fn names_of(leashes: [Leash]) -> Text {
  (names, last) = (leashes.map(leash => Text(leash.dog)), leashes.size - 1)
  if last == 0 { names[0] } else { "{names[..last].join(", ")} and {names[last]}" }
}

// What the browser had no room for. `dropped` counts earlier doodles.
pub data Shortage { dropped: Int = 0, is_unsaved: Bool = false, is_not_put_by: Bool = false }

pub fn no_room_for(shortage: Shortage) -> Text {
  var text = "The browser has no room."
  if shortage.dropped == 1 { text.add(" The oldest doodle was dropped.") }
  if shortage.dropped > 1 {
    text.add(" The {shortage.dropped} oldest doodles were dropped.")
  }

  if shortage.is_not_put_by {
    text.add(" Your doodle wasn’t put by, but Undo brings it back.")
  } else if shortage.is_unsaved {
    text.add(" This doodle isn’t saved.")
  }

  text
}

// The short form is shown beside the pen, before it's lifted.
pub table short_reason(refusal: Refusal) -> Str {
  :starts_nowhere   => "Not attached"
  :too_short        => "Keep going"
  :no_leash_left    => "No leash left"
  :none_to_spare    => "No leash to spare"
  :goes_in_a_circle => "Goes in a circle"
  :no_room          => "No room"
}

pub table reason(refusal: Refusal) -> Str {
  :starts_nowhere   => "A line has to start at the hand, on a braid or at a dog."
  :too_short        => "That line didn’t get far enough from where it started. Draw it further out."
  :no_leash_left    => "All twelve leashes have a dog, so there’s none for that branch."
  :none_to_spare    => "No leash can be spared for that branch. It needs more dogs beyond the place where it joins."
  :goes_in_a_circle => "That branch would send a leash round in a circle."
  :no_room          => "There’s no room for that branch. Try a longer stretch of braid, or drag a dog further out first."
}

pub table short_snag(snag: Snag) -> Str {
  :bunches          => "Too tight"
  :curls            => "It would curl"
  :no_room_to_plait => "No room to plait"
  :too_short        => "Too short"
  :crowds           => "Too close"
}

pub table snag_reason(snag: Snag) -> Str {
  :bunches          => "That’s as far as it goes. Any further, and a braid could bunch up in too tight a turn."
  :curls            => "That’s as far as it goes. Any further, and a braid would curl."
  :no_room_to_plait => "That’s as far as it goes. Any further, and a join would have no room to plait."
  :too_short        => "That’s as far as it goes. Any further, and a stretch would be too short."
  :crowds           => "That’s as far as it goes. Any further, and two junctions would be too close."
}
