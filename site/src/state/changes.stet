// The changes that a visitor can make to the doodle, and what the page says of each.
import random { Rng }

import ../doodle/doodle { Doodle, Refusal }
import ../doodle/dragging { Drag }
import ../doodle/pruning { severed, without }
import ../drawing/improvising
import ../drawing/stroke { Drawn }
import ../rules/leash { Leash }
import ../words { Shortage }
import ./earlier
import ./history
import ./notices { Notice }
import ./studio
import ./unrolling

pub fn accept(drawn: Drawn) {
  change_to(drawn.doodle, Notice { text: words.news(drawn.doodle, drawn.change) })
  if drawn.change == :began { unrolling.start() }
}

pub fn refuse(refusal: Refusal) {
  notices.report(Notice { text: words.reason(refusal), is_refusal: true })
}

pub fn add_dog() {
  var rng = fresh_rng()
  accept(improvising.dog_added(studio.doodle, edit rng) catch refusal { return refuse(refusal) })
}

pub fn send_home(leash: Leash) {
  rest = without(studio.doodle, leash)
  change_to(rest, Notice { text: words.farewell(leash, studio.doodle, rest) })
}

pub fn change_dog(lit: Leash, chosen: Leash) {
  changed = studio.doodle.with_dog_changed(lit, chosen)
  change_to(changed, Notice { text: words.dog_changed(lit, chosen, changed) })
}

// A drag that got nowhere isn't a step to undo.
pub fn reshape(drag: Drag) {
  news = drag.snag.map(snag => Notice { text: words.snag_reason(snag), is_refusal: true })
  if drag.shape.doodle.lines == studio.doodle.lines { return notices.report(news) }
  change_to(drag.shape.doodle, news)
}

// A cut that would leave nothing is the same as Start over.
pub fn cut(span: Int) {
  rest = severed(studio.doodle, span)
  news = Notice { text: words.cut_made(studio.doodle, rest) }
  if rest.is_blank() { start_over(news: news) } else { change_to(rest, news) }
}

pub fn start_over(news: Notice? = none) {
  replace_with(Doodle.blank(studio.sheet_for_window()), news)
}

pub fn surprise() {
  var rng = fresh_rng()
  open(improvising.surprise(studio.sheet_for_window(), edit rng))
}

pub fn open(other: Doodle) {
  replace_with(other, none)
  unrolling.start()
}

pub fn undo() {
  notices.report(none, shortage: show(history.step_back_from(studio.doodle)))
}

pub fn redo() {
  notices.report(none, shortage: show(history.step_on_from(studio.doodle)))
}

// Makes one step of Undo.
fn change_to(changed: Doodle, news: Notice?) {
  history.record(studio.doodle)
  notices.report(news, shortage: show(changed))
}

// Makes one step of Undo, and puts by the doodle that was on the page, if that's the visitor's own.
fn replace_with(other: Doodle, news: Notice?) {
  studio.catch_up()
  replaced = copy studio.doodle
  history.record(replaced)
  var shortage = show(other)
  if replaced.is_own() {
    match earlier.put_by(replaced, other) {
      some(dropped) => shortage.dropped += dropped
      none => shortage.is_not_put_by = true
    }
  }

  notices.report(news, shortage: shortage)
}

fn show(take doodle: Doodle) -> Shortage {
  unrolling.stop()
  studio.show(doodle)
}

fn fresh_rng() -> Rng { random.new(Random.below(1_000_000_000)) }
