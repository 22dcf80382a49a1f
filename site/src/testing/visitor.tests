// Helpers that use the page as a visitor would. Points are those of a wide sheet, 1280 by 700,
// where the hand is at (170, 330).
import json
import test_tabs { BrowserTab, css, open_blank_tab, open_tab }

import ../doodle/doodle { Doodle }
import ../doodle/draft { Draft }
import ../geometry/point { Point }
import ../rules/leash { Leash }
import ./paths { points_in }

// The page as it opens in a window of this size. If it's still, nothing is animated.
pub fn open_window(
  width: Int,
  height: Int,
  is_touch: Bool = false,
  is_still: Bool = false,
) -> BrowserTab {
  tab = open_blank_tab()
  if is_touch { tab.add_touch_screen() }
  if is_still { tab.set_reduced_motion(true) }
  tab.resize(width, height)
  tab.visit("/")
  tab
}

pub fn open_blank_page() -> BrowserTab {
  tab = open_tab("/")
  tab.click("Start over")
  tab
}

// The red dog is at (1002, 330), with the blue one above it and the yellow one below.
pub fn open_with_three_dogs() -> BrowserTab {
  tab = open_blank_page()
  draw_line(tab, [(170, 330), (1002, 330)])
  tab
}

// A longer trunk, which takes the red dog to (1098, 330).
pub fn draw_the_line(tab: BrowserTab) {
  tab.click("Start over")
  draw_line(tab, [(170, 330), (1100, 330)])
}

pub fn open_with_the_line() -> BrowserTab {
  tab = open_tab("/")
  draw_the_line(tab)
  tab
}

// That trunk, and a branch to the green dog at (500, 120).
pub fn open_with_four_dogs() -> BrowserTab {
  tab = open_with_the_line()
  draw_line(tab, [(400, 330), (500, 120)])
  tab
}

// That trunk, and a loop above it from (266, 330) to (642, 330).
pub fn open_with_the_loop() -> BrowserTab {
  tab = open_with_the_line()
  draw_line(tab, [(300, 330), (380, 150), (520, 150), (600, 330)])
  tab
}

pub fn is_reshaping(tab: BrowserTab) -> Bool { tab.attribute("Reshape", "aria-pressed") == "true" }

pub fn move_to(tab: BrowserTab, point: (Int, Int)) {
  tab.point_at(css(".stage"), F64(point.0), F64(point.1))
}

// Leaves the pointer down.
pub fn begin_line(tab: BrowserTab, corners: [(Int, Int)]) {
  move_to(tab, corners[0])
  tab.pointer_down()
  for corner in corners[1..] { move_to(tab, corner) }
}

pub fn draw_line(tab: BrowserTab, corners: [(Int, Int)]) {
  begin_line(tab, corners)
  tab.pointer_up()
}

pub fn status(tab: BrowserTab) -> Text { tab.texts(css("footer [role=status]")).join("") }

pub fn dogs_shown(tab: BrowserTab) -> List<Leash> {
  Leash.all.filter(leash => tab.count(css(".dog-{leash.name}")) == 1)
}

// Where a dog's collar is shown. The dog has to be out.
pub fn place_of_dog(tab: BrowserTab, leash: Leash) -> Point { place_of(tab, ".dog-{leash.name}") }

// There's an entry for each of the twelve leashes.
pub fn places_of_dogs(tab: BrowserTab) -> List<Point?> {
  shown = dogs_shown(tab)
  Leash.all.map(leash => if shown.has(leash) { some(place_of_dog(tab, leash)) } else { none })
}

pub fn place_of(tab: BrowserTab, selector: Str) -> Point {
  points_in(tab.attribute(css(selector), "transform") else panic("{selector} has no place"))[0]
}

pub fn is_dog_near(tab: BrowserTab, leash: Leash, point: (Int, Int)) -> Bool {
  place_of_dog(tab, leash).distance_to(Point { x: F64(point.0), y: F64(point.1) }) < 20.0
}

pub fn tap(tab: BrowserTab, point: (Int, Int)) { draw_line(tab, [point]) }

pub fn leashes_lit(tab: BrowserTab) -> List<Leash> {
  Leash.all.filter(leash => tab.count(css(".strand.lit.leash-{leash.name}")) > 0)
}

pub fn stored_doodle(tab: BrowserTab) -> Doodle {
  Doodle.of(json.decode<Draft>(tab.stored(:local, "doodle") else panic("nothing is stored")))
}

// The picture's markup, as it is now.
pub fn saved_picture(tab: BrowserTab) -> Text {
  tab.click("Save picture")
  file = tab.downloads().last() else panic("nothing was saved")
  file.text()
}

// How many dogs each of the earlier doodles has, in the order that they're listed.
pub fn earlier_dogs(tab: BrowserTab) -> List<Int> {
  if tab.is_disabled("Earlier doodles") { return [] }
  tab.click("Earlier doodles")
  captions = tab.texts(css("dialog li"))
  tab.click("Close")
  captions.map(it => it.cut(' ').0.to_int() else panic("a caption has no count"))
}

// The newest is number 0.
pub fn choose_earlier(tab: BrowserTab, number: Int) {
  tab.click("Earlier doodles")
  tab.click(css("dialog li:nth-child({number + 1}) button"))
}

pub fn choice_of(leash: Leash) -> Text { css("dialog button.leash-{leash.name}") }

// Leaves the chosen dog lit.
pub fn change_dog(tab: BrowserTab, from: Leash, to: Leash) {
  tab.click(css(".roster button.leash-{from.name}"))
  tab.click("Change dog")
  tab.click(choice_of(to))
}
