import json
import random
import test_tabs { BrowserTab, open_blank_tab, open_tab }

import ../drawing/sample { sample }
import ../geometry/point { Point }
import ../testing/visitor {
  choose_earlier, dogs_shown, draw_the_line, earlier_dogs, open_with_four_dogs, places_of_dogs,
  saved_picture, status,
}
import ../words
import ../testing/doodles as strokes { three_dogs }

with test_tabs

test "my doodle outlasts seven surprises and a reload, and opens just as it was" {
  set_time_limit(120s)
  tab = open_with_four_dogs()
  picture = saved_picture(tab)
  for _ in 0..7 { tab.click("Surprise me") }
  seventh = places_of_dogs(tab)
  tab.reload()
  expect earlier_dogs(tab) == [4]
  choose_earlier(tab, 0)
  expect dogs_shown(tab) == [:red, :blue, :yellow, :green] and saved_picture(tab) == picture
  tab.click("Undo")
  expect places_of_dogs(tab) == seventh and earlier_dogs(tab) == [4]
}

test "the sample and a surprise aren't put by until I've changed them, even after a reload" {
  tab = open_tab("/")
  tab.click("Surprise me")
  tab.reload()
  tab.click("Start over")
  expect tab.is_disabled("Earlier doodles")
  tab.click("Surprise me")
  tab.click("Juno the husky")
  tab.click("Send Juno home")
  tab.reload()
  tab.click("Start over")
  expect earlier_dogs(tab) == [11]
  choose_earlier(tab, 0)
  expect dogs_shown(tab).size == 11 and not dogs_shown(tab).has(:violet)
}

// Makes a doodle of each count of dogs in turn, and leaves the last on the page.
fn open_after_making(counts: [Int]) -> BrowserTab {
  tab = open_tab("/")
  for dogs in counts {
    draw_the_line(tab)
    for _ in 3..dogs { tab.click("Add a dog") }
  }

  tab
}

test "my last five doodles are kept, newest first, and none is listed twice" {
  set_time_limit(120s)
  tab = open_after_making([3, 4, 5, 6, 7, 8])
  tab.click("Start over")
  expect earlier_dogs(tab) == [8, 7, 6, 5, 4]
  tab.click("Undo")
  tab.click("Start over")
  expect earlier_dogs(tab) == [8, 7, 6, 5, 4]
  choose_earlier(tab, 2)
  expect dogs_shown(tab).size == 6 and earlier_dogs(tab) == [8, 7, 6, 5, 4]
  tab.click("Start over")
  expect earlier_dogs(tab) == [6, 8, 7, 5, 4]
}

test "choosing the oldest of five loses neither it nor any other" {
  set_time_limit(120s)
  tab = open_after_making([3, 4, 5, 6, 7, 8])
  choose_earlier(tab, 4)
  expect dogs_shown(tab).size == 3 and earlier_dogs(tab) == [8, 7, 6, 5, 4, 3]
  tab.click("Start over")
  expect earlier_dogs(tab) == [3, 8, 7, 6, 5]
}

test "a doodle that's replaced in a second tab is listed in both" {
  first = open_after_making([3])
  second = open_tab("/")
  second.click("Start over")
  for tab in [first, second] { expect dogs_shown(tab) == [] and earlier_dogs(tab) == [3] }
}

// As it was saved before there were earlier doodles.
fn in_the_old_format(doodle: Doodle) -> Text {
  `{"sheet":"wide","spans":` + json.encode(doodle.draft().spans) + "}"
}

test "a doodle that was saved before there was a list counts as my own" {
  tab = open_blank_tab()
  tab.store(:local, "doodle", in_the_old_format(sample(:wide)))
  tab.visit("/")
  tab.click("Start over")
  expect earlier_dogs(tab) == [9]
}

test "a tab that slept through another's changes loses none of its doodles" {
  tab = open_tab("/")
  tab.store(:local, "doodle", json.encode(three_dogs().to_save()), is_heard: false)
  tab.store(:local, "earlier-doodles", json.encode([sample(:wide).draft()].list()), is_heard: false)
  tab.click(each("Start over", "Surprise me"))
  expect earlier_dogs(tab) == [3, 9]
}

test "a damaged doodle is left out of the list, and the others still open" {
  var damaged = three_dogs().draft()
  damaged.spans[0].ending = :fork(1, 99)
  tab = open_tab("/")
  tab.store(:local, "earlier-doodles", json.encode([damaged, three_dogs().draft()].list()))
  expect earlier_dogs(tab) == [3]
  tab.store(:local, "earlier-doodles", "nonsense")
  tab.reload()
  expect earlier_dogs(tab) == []
}

// A browser keeps this many characters for a site.
const quota = 5 * 1024 * 1024

// Leaves room for the keys, but not for another dog.
fn fill_storage(tab: BrowserTab) {
  used = tab.stored_keys(:local).sum(key => (tab.stored(:local, key) else "").size)
  tab.store(:local, "x", "x".repeat(quota - used - 500))
}

test "with no room, the doodle on the page is saved, and the oldest makes way" {
  tab = open_after_making([3, 4, 5, 6])
  fill_storage(tab)
  tab.click("Add a dog")
  expect status(tab) == "The browser has no room. The oldest doodle was dropped."
  tab.click("Add a dog")
  expect status(tab).starts_with("Waffles the corgi takes the teal leash.")
  tab.reload()
  expect dogs_shown(tab).size == 8 and earlier_dogs(tab) == [5, 4]
}

test "with no room, the doodle that a surprise replaces is kept before older ones" {
  tab = open_after_making([3, 4, 5, 6, 7])
  fill_storage(tab)

  // A surprise takes more room than three of these.
  tab.click("Surprise me")
  expect status(tab) == "The browser has no room. The 4 oldest doodles were dropped."
  tab.reload()
  expect dogs_shown(tab).size == 12 and earlier_dogs(tab) == [7]
}

test "no doodle is dropped if that wouldn't make enough room" {
  tab = open_after_making([3])
  tab.click("Start over")
  fill_storage(tab)
  tab.click("Surprise me")
  expect status(tab) == "The browser has no room. This doodle isn’t saved."
  tab.reload()
  expect earlier_dogs(tab) == [3]
}

test "if my doodle can't be put by, I'm told, and Undo brings it back" {
  tab = open_after_making([3, 4])
  tab.set_storage_full(true)
  tab.click(each("Start over", "Surprise me"))
  expect status(tab)
    == "The browser has no room. Your doodle wasn’t put by, but Undo brings it back."
  expect earlier_dogs(tab) == [3]
  tab.set_storage_full(false)
  tab.click("Undo")
  tab.click("Start over")
  expect earlier_dogs(tab) == [4, 3]
}

// A model of what a visitor is promised. It tells doodles apart by where their dogs are.
data Seen { places: List<Point?>, is_own: Bool }
data Model { page: Seen, undone: List<Seen> = [], done: List<Seen> = [], listed: List<Seen> = [] }

fn seen(tab: BrowserTab, is_own: Bool) -> Seen {
  Seen { places: places_of_dogs(tab), is_own: is_own and dogs_shown(tab) != [] }
}

fn Model.change(edit self, page: Seen) {
  @done.push(replace(edit @page, page))
  @undone = []
}

fn Model.swap_for(edit self, page: Seen) {
  if @page.is_own {
    all = [copy @page].list() + @listed.filter(it => it != @page)
    @listed = all.filter(it => all[..min(all.size, 5)].has(it) or it == page)
  }

  @change(page)
}

fn Model.choose(edit self, tab: BrowserTab, number: Int) {
  choose_earlier(tab, number)
  @swap_for(copy @listed[number])
}

fn Model.dogs_listed(self) -> List<Int> {
  @listed.map(it => it.places.count(place => place is not none))
}

type Step = add_dog | send_home | start_over | surprise | choose | undo | redo | reload

fn Model.take_step(edit self, tab: BrowserTab, step: Step, choice: Int) {
  dogs = dogs_shown(tab)
  match step {
    :add_dog if dogs.size < 12 => {
      tab.click("Add a dog")
      @change(seen(tab, true))
    }
    :send_home if dogs != [] => {
      tab.click(words.full_name(dogs[choice % dogs.size]))
      tab.press("delete")
      @change(seen(tab, true))
    }
    :start_over | :surprise if dogs != [] or step == :surprise => {
      tab.click(if step == :surprise { "Surprise me" } else { "Start over" })
      @swap_for(seen(tab, false))
    }
    :choose if @listed != [] => @choose(tab, choice % @listed.size)
    :undo => if @done.pop() is some(page) {
      tab.click("Undo")
      @undone.push(replace(edit @page, page))
    }
    :redo => if @undone.pop() is some(page) {
      tab.click("Redo")
      @done.push(replace(edit @page, page))
    }
    :reload => {
      tab.reload()
      (@done, @undone) = ([], [])
    }
    else => {}
  }
}

test "whatever is pressed, my last five doodles are listed, and each of them opens" {
  set_time_limit(120s)
  var rng = random.new(each(0..3))
  tab = open_tab("/")
  var model = Model { page: seen(tab, false) }
  likelier: List<Step> = [:add_dog, :add_dog, :start_over, :start_over]
  steps = Step.all.list() + likelier
  for _ in 0..60 {
    model.take_step(tab, steps[rng.below(steps.size)], rng.below(60))
    expect places_of_dogs(tab) == model.page.places
    if rng.chance(0.25) { expect earlier_dogs(tab) == model.dogs_listed() }
  }

  expect model.listed.size >= 5 and earlier_dogs(tab) == model.dogs_listed()
  tab.reload()
  for _ in 0..5 {
    model.take_step(tab, :choose, model.listed.size - 1)
    expect places_of_dogs(tab) == model.page.places
  }
}
