// Whole visits, with the exact words and places that the page gives. They pin answers that come of
// several parts of the code together, such as the order in which places for a loop are tried.
import test_tabs { BrowserTab, css, open_tab, wait }

import ./doodle/doodle { Doodle }
import ./geometry/point { Point }
import ./rules/network { Ending }
import ./testing/visitor {
  begin_line, dogs_shown, draw_line, draw_the_line, leashes_lit, open_blank_page,
  open_with_four_dogs, open_with_the_line, place_of_dog, status, stored_doodle, tap,
}

with test_tabs

fn rounded(point: Point) -> (Int, Int) {
  (point.x.round().to_int_clamped(), point.y.round().to_int_clamped())
}

// Where the junctions or dogs of one kind were drawn, before any is nudged aside.
fn places_of(doodle: Doodle, is_wanted: fn(Ending) -> Bool) -> List<(Int, Int)> {
  var places = List<(Int, Int)>()
  for span, ending in doodle.endings() {
    if is_wanted(ending) { places.push(rounded(doodle.lines[span].end().at)) }
  }

  places
}

test "a first line can be drawn backward to the hand, but a line from the grass to a dog is refused" {
  tab = open_blank_page()
  draw_line(tab, [(1100, 330), (170, 330)])
  expect status(tab) == "Off they go! Now draw a branch from anywhere along it."
  expect dogs_shown(tab).size == 3 and rounded(place_of_dog(tab, :red)) == (1098, 330)

  begin_line(tab, [(1250, 600), (1074, 427)])
  expect tab.texts(css(".tag")) == ["Not attached"]
  tab.pointer_up()
  expect status(tab) == "A line has to start at the hand, on a braid or at a dog."
  expect dogs_shown(tab).size == 3
}

test "where a leash passes under a weave, a touch lights or selects the one that's seen" {
  tab = open_with_the_line()
  draw_line(tab, [(300, 330), (400, 120), (600, 120), (600, 600)])
  for (from, to) in [(880, (900, 100)), (860, (900, 600)), (830, (810, 90))] {
    draw_line(tab, [(from, 330), to])
  }

  tap(tab, (600, 315))
  expect leashes_lit(tab) == [:violet]
  tap(tab, (600, 470))
  expect leashes_lit(tab) == [:green]

  tab.click("Reshape")
  tap(tab, (600, 315))
  expect status(tab)
    == "Cut this stretch, and Biscuit, Domino, Frank, Duchess, Juno and Angus will go home."
  tap(tab, (600, 470))
  expect status(tab) == "Cut this stretch, and Mochi will go home."
}

test "a link up to a single leash is refused until there's a second dog beyond it" {
  tab = open_with_the_line()
  draw_line(tab, [(260, 330), (330, 150), (900, 150), (950, 90)])
  upward = [(450, 330), (520, 240), (600, 150)]
  draw_line(tab, upward)
  expect status(tab).starts_with("No leash can be spared")

  draw_line(tab, [(450, 150), (520, 240), (600, 330)])
  expect places_of(stored_doodle(tab), it => it is :join(_, :left)) == [(626, 330)]
  tab.click("Undo")

  draw_line(tab, [(760, 150), (800, 40)])
  draw_line(tab, upward)
  doodle = stored_doodle(tab)
  expect places_of(doodle, it => it is :fork(_, _)).has((434, 330))
  expect places_of(doodle, it => it is :join(_, :left)) == [(634, 150)]
  expect doodle.shares.counts[0] == 5
}

fn expect_drag_to_stop(tab: BrowserTab, way: [(Int, Int)], tag: Str, reason: Str) {
  tab.click("Reshape")
  begin_line(tab, way)
  expect tab.texts(css(".tag")) == [tag]
  tab.pointer_up()
  expect status(tab) == "That’s as far as it goes. Any further, and {reason}"
}

test "a fork that's dragged at the next one stops, and the page says that they'd be too close" {
  tab = open_with_four_dogs()
  way = [(370, 330), (1000, 330)]
  expect_drag_to_stop(tab, way, "Too close", "two junctions would be too close.")
}

test "a dog that's dragged back at its fork stops, and the page says that it would be too short" {
  tab = open_with_the_line()
  expect_drag_to_stop(tab, [(1098, 330), (700, 330)], "Too short", "a stretch would be too short.")
  expect rounded(place_of_dog(tab, :red)) == (1002, 330)
}

test "a stretch that's dragged across itself stops, and the page says that it would curl" {
  tab = open_blank_page()
  draw_line(tab, [(170, 330), (800, 330), (800, 530), (300, 530)])
  expect_drag_to_stop(tab, [(600, 530), (600, 200)], "It would curl", "a braid would curl.")
}

test "a cut that strands two dogs names them both, before and after" {
  tab = open_with_four_dogs()
  draw_line(tab, [(470, 200), (640, 170)])
  tab.click("Reshape")
  tap(tab, (425, 290))
  expect status(tab) == "Cut this stretch, and Mochi and Duchess will go home."
  tab.click("Cut")
  expect status(tab) == "Mochi and Duchess have gone home." and dogs_shown(tab).size == 3
}

test "a dog stays lit through Counts, Save picture and Earlier doodles, but not Add a dog" {
  tab = open_tab("/")
  for _ in 0..2 { draw_the_line(tab) }
  for button in ["Domino the Dalmatian", "Counts", "Save picture", "Earlier doodles", "Close"] {
    tab.click(button)
    expect leashes_lit(tab) == [:blue]
  }

  tab.click("Add a dog")
  expect leashes_lit(tab) == [] and dogs_shown(tab) == [:red, :blue, :yellow, :green]
}

fn sheet_shown(tab: BrowserTab) -> Text? { tab.attribute(css(".stage"), "viewBox") }

test "a blank page takes the window's shape, and a doodle keeps the sheet that it was begun on" {
  tab = open_blank_page()
  tab.resize(390, 800)
  tab.reload()
  expect sheet_shown(tab) == "0 0 640 1040"

  tab.resize(1280, 800)
  tab.reload()
  draw_line(tab, [(170, 330), (1100, 330)])
  tab.resize(390, 800)
  tab.reload()
  expect sheet_shown(tab) == "0 0 1280 700"
  tab.click("Start over")
  wait(1s)
  expect sheet_shown(tab) == "0 0 640 1040"
  tab.click("Undo")
  wait(1s)
  expect sheet_shown(tab) == "0 0 1280 700" and dogs_shown(tab).size == 3
}

// README.md gives no exact places, so this follows its words in three ways.
test "README.md's first doodle goes as it says" {
  set_time_limit(120s)
  (end, fork, mochi, arch) = each(
    (1100, 790, (790, 620), [(280, 330), (340, 130), (540, 130), (600, 330)]),
    (950, 680, (660, 560), [(230, 335), (300, 90), (450, 90), (520, 325)]),
    (1200, 860, (900, 650), [(330, 325), (420, 170), (620, 170), (720, 335)]),
  )

  tab = open_tab("/")
  expect dogs_shown(tab).size == 9
  tab.click("Start over")
  expect status(tab) == "Start at the walker’s hand, and draw a line."

  draw_line(tab, [(170, 330), (end, 330)])
  expect status(tab) == "Off they go! Now draw a branch from anywhere along it."
  expect dogs_shown(tab).size == 3

  draw_line(tab, [(fork, 330), mochi])
  expect status(tab)
    == "Mochi the shiba takes the green leash. The walker now holds 4, in a flat sennit."

  begin_line(tab, arch)
  expect tab.texts(css(".tag")) == ["Join here"]
  tab.pointer_up()
  expect status(tab) == "The leashes part, and braid together again."

  tap(tab, mochi)
  expect leashes_lit(tab) == [:green]
  expect status(tab)
    .starts_with("Mochi the shiba is on the green leash. It passes 2 forks and 1 join")
  tab.press("escape")
  expect leashes_lit(tab) == []
}
