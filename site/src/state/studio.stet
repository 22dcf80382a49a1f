// The doodle that's on the page, and the changes that can be made to it.
import random { Rng }
import storage
import extra/undo { History }

import ../doodle/doodle { Doodle, Refusal }
import ../doodle/draft { Draft }
import ../doodle/dragging { Drag }
import ../doodle/layout { Layout }
import ../doodle/pruning { severed, without }
import ../doodle/restoring { restore }
import ../doodle/sheet { Sheet }
import ../drawing/improvising
import ../drawing/sample { sample }
import ../drawing/stroke { Drawn }
import ../picture/surface { Surface }
import ../rules/leash { Leash }
import ../words { Shortage }
import ./earlier

pub data Notice { text: Text, is_refusal: Bool = false }

live saved =
  storage.slot<Draft?>("doodle", none, shows_notice: false, on.outside_change: follow_other_tab())

pub var doodle = saved_doodle()
pub live layout = Layout.of(@doodle)
pub live surface = Surface.of(@layout)
pub var history = History<Doodle>.new(max_steps: 200)

// What came of the last thing that was tried.
var news: Notice? = none

// What the last change cost for want of room in the browser. That's told in place of its news.
var shortage = Shortage {}

pub live notice: Notice? = if @shortage == Shortage {} {
  @news
} else {
  Notice { text: words.no_room_for(@shortage), is_refusal: true }
}

fn sheet_for_window() -> Sheet {
  (width, height) = Window.size()
  if width < height { :tall } else { :wide }
}

// A blank page takes the shape of the window that it's opened in.
fn saved_doodle() -> Doodle {
  if @saved.value is some(draft) and restore(draft) is some(found) {
    return if found.is_blank() { Doodle.blank(sheet_for_window()) } else { found }
  }

  sample(sheet_for_window())
}

// How many times another tab has changed the doodle.
pub var outside_changes = 0

// A tab that was asleep may not have heard of the doodle that it's about to save over.
pub fn catch_up() { @saved.read_again() }

// The history is forgotten, or Undo would erase the other tab's work.
fn follow_other_tab() {
  @doodle = saved_doodle()
  @outside_changes += 1
  @history.clear()
  dismiss_notice()
}

// A whole new doodle unrolls from the hand. Any other change cuts that short.
pub var is_unrolling = true
pub var edition = 0

task finish_unrolling {
  run while @is_unrolling
  restart on @edition

  await sleep(3s)
  @is_unrolling = false
}

fn unroll() {
  @edition += 1
  @is_unrolling = true
}

fn settle() {
  @is_unrolling = false
  dismiss_notice()
  if try_to_save() { return }

  // The doodle on the page comes first.
  dropped = earlier.make_room(() => try_to_save())
  @shortage = Shortage { dropped: dropped else 0, is_unsaved: dropped is none }
}

fn try_to_save() -> Bool {
  @saved.set(@doodle.to_save())
  not @saved.has_failed
}

fn change_to(changed: Doodle) {
  @history.record(@doodle)
  @doodle = changed
  settle()
}

// Puts another doodle on the page, and puts by the one that was there if it's the visitor's own.
fn replace_with(other: Doodle) {
  catch_up()
  replaced = copy @doodle
  change_to(other)
  if not replaced.is_own() { return }
  match earlier.put_by(replaced, other) {
    some(dropped) => @shortage.dropped += dropped
    none => @shortage.is_not_put_by = true
  }
}

pub fn undo() {
  @history.undo(edit @doodle)
  settle()
}

pub fn redo() {
  @history.redo(edit @doodle)
  settle()
}

pub fn accept(drawn: Drawn) {
  change_to(drawn.doodle)
  if drawn.change == :began { unroll() }
  @news = Notice { text: words.news(drawn.doodle, drawn.change) }
}

pub fn send_home(leash: Leash) {
  before = copy @doodle
  change_to(without(before, leash))
  @news = Notice { text: words.farewell(leash, before, @doodle) }
}

pub fn change_dog(lit: Leash, chosen: Leash) {
  change_to(@doodle.with_dog_changed(lit, chosen))
  @news = Notice { text: words.dog_changed(lit, chosen, @doodle) }
}

// A drag that got nowhere isn't a step to undo.
pub fn reshape(drag: Drag) {
  if drag.shape.doodle.lines != @doodle.lines { change_to(drag.shape.doodle) }
  @news = drag.snag.map(snag => Notice { text: words.snag_reason(snag), is_refusal: true })
}

// A cut that would leave nothing is the same as Start over.
pub fn cut(span: Int) {
  (before, rest) = (copy @doodle, severed(@doodle, span))
  if rest.is_blank() { start_over() } else { change_to(rest) }
  @news = Notice { text: words.cut_made(before, rest) }
}

pub fn add_dog() {
  var rng = fresh_rng()
  accept(improvising.dog_added(@doodle, edit rng) catch refusal { return refuse(refusal) })
}

pub fn surprise() {
  var rng = fresh_rng()
  replace_with(improvising.surprise(sheet_for_window(), edit rng))
  unroll()
}

fn fresh_rng() -> Rng { random.new(Random.below(1_000_000_000)) }

pub fn refuse(refusal: Refusal) {
  dismiss_notice()
  @news = Notice { text: words.reason(refusal), is_refusal: true }
}

pub fn dismiss_notice() { (@news, @shortage) = (none, Shortage {}) }

pub fn start_over() { replace_with(Doodle.blank(sheet_for_window())) }

pub fn open(chosen: Doodle) {
  replace_with(chosen)
  unroll()
}
