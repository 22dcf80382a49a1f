import random
import test_tabs { BrowserTab, css, open_tab, wait }

import ../geometry/point { Point }
import ../words
import ../visitor {
  choose_earlier, dogs_shown, earlier_dogs, open_with_four_dogs, places_of_dogs, saved_picture,
}

with test_tabs

test "my doodle outlasts seven surprises and a reload, and opens just as it was" {
  set_time_limit(120s)
  tab = open_with_four_dogs()
  picture = saved_picture(tab)
  for _ in 0..7 { tab.click("Surprise me") }
  seventh = places_of_dogs(tab)
  tab.reload()
  expect earlier_dogs(tab) == [4]
  choose_earlier(tab, 0)
  expect dogs_shown(tab) == [:red, :blue, :yellow, :green] and saved_picture(tab) == picture
  tab.click("Undo")
  expect places_of_dogs(tab) == seventh and earlier_dogs(tab) == [4]
}

// A model of what a visitor is promised. It tells doodles apart by where their dogs are.
data Seen { places: List<Point?>, is_own: Bool }
data Model { page: Seen, undone: List<Seen> = [], done: List<Seen> = [], listed: List<Seen> = [] }

fn seen(tab: BrowserTab, is_own: Bool) -> Seen {
  Seen { places: places_of_dogs(tab), is_own: is_own and dogs_shown(tab) != [] }
}

fn Model.change(edit self, page: Seen) {
  @done.push(replace(edit @page, page))
  @undone = []
}

fn Model.swap_for(edit self, page: Seen) {
  if @page.is_own {
    all = [copy @page].list() + @listed.filter(it => it != @page)
    @listed = all.filter(it => all[..min(all.size, 5)].has(it) or it == page)
  }

  @change(page)
}

fn Model.choose(edit self, tab: BrowserTab, number: Int) {
  choose_earlier(tab, number)
  @swap_for(copy @listed[number])
}

type Step = add_dog | send_home | start_over | surprise | choose | undo | redo | reload

fn Model.take_step(edit self, tab: BrowserTab, step: Step, choice: Int) {
  dogs = dogs_shown(tab)
  match step {
    :add_dog if dogs.size < 12 => {
      tab.click("Add a dog")
      @change(seen(tab, true))
    }
    :send_home if dogs != [] => {
      tab.click(words.full_name(dogs[choice % dogs.size]))
      tab.press("delete")
      @change(seen(tab, true))
    }
    :start_over | :surprise if dogs != [] or step == :surprise => {
      tab.click(if step == :surprise { "Surprise me" } else { "Start over" })
      @swap_for(seen(tab, false))
    }
    :choose if @listed != [] => @choose(tab, choice % @listed.size)
    :undo => if @done.pop() is some(page) {
      tab.click("Undo")
      @undone.push(replace(edit @page, page))
    }
    :redo => if @undone.pop() is some(page) {
      tab.click("Redo")
      @done.push(replace(edit @page, page))
    }
    :reload => {
      tab.reload()
      (@done, @undone) = ([], [])
    }
    else => {}
  }
}

test "whatever is pressed, my last five doodles are listed, and each of them opens" {
  set_time_limit(120s)
  var rng = random.new(each(0..4))
  tab = open_tab("/")
  var model = Model { page: seen(tab, false) }
  likelier: List<Step> = [:add_dog, :add_dog, :start_over, :start_over]
  steps = Step.all.list() + likelier
  for _ in 0..50 {
    model.take_step(tab, steps[rng.below(steps.size)], rng.below(60))
    expect places_of_dogs(tab) == model.page.places
    expect earlier_dogs(tab) == model.listed.map(it => it.places.count(place => place is not none))
  }

  tab.reload()
  for _ in 0..5 {
    model.take_step(tab, :choose, model.listed.size - 1)
    expect places_of_dogs(tab) == model.page.places
  }
}
