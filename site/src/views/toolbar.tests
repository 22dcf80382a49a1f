import test_tabs { BoundingBox, BrowserTab, css, open_blank_tab, wait }

import ../visitor { dogs_shown, draw_line, leashes_lit }
import ../words

with test_tabs

fn open_on(width: Int, height: Int, is_touch: Bool = true) -> BrowserTab {
  tab = open_blank_tab()
  if is_touch { tab.add_touch_screen() }
  tab.set_reduced_motion(true)
  tab.resize(width, height)
  tab.visit("/")
  tab
}

// A touch at a place on the screen, whatever is there.
fn touch(tab: BrowserTab, x: F64, y: F64) {
  tab.finger_down(css("main"), x, y)
  tab.finger_up()
}

test "a second touch on a dog at the top of a phone's picture puts its light out" {
  x = each(280, 430)
  tab = open_on(390, 664)
  tab.click("Start over")
  draw_line(tab, [(165, 125), (330, 300), (330, 900)])
  draw_line(tab, [(330, 400), (450, 250), (x, 80)])
  wait(1s)
  stage = tab.bounding_box(css(".stage"))
  scale = stage.height / 1040.0
  (across, down) = (stage.x + stage.width / 2.0 + F64(x - 320) * scale, stage.y + 55.0 * scale)
  touch(tab, across, down)
  expect leashes_lit(tab) == [:green] and tab.is_visible("Send Mochi home")
  touch(tab, across, down)
  expect dogs_shown(tab).size == 4 and tab.count(css("dialog")) == 0
  expect leashes_lit(tab) == []
}

fn covers_any(tab: BrowserTab, button: Str, selector: Str) -> Bool {
  box = tab.bounding_box(button)
  tab.bounding_boxes(css(selector)).any(it => it.overlaps(box))
}

test "on a small phone, the buttons hide no dog and none of the walker, who stays put" {
  set_time_limit(120s)
  tab = open_on(320, 568)
  hand = tab.bounding_box(css(".hand"))
  expect dogs_shown(tab).size == 9
  for leash in dogs_shown(tab) {
    tab.tap(words.full_name(leash))
    expect tab.bounding_box(css(".hand")) == hand
    for button in ["Send {leash.dog} home", "Change dog"] {
      expect not covers_any(tab, button, ".dog, .person, .hand")
    }
  }

  tab.tap("Reshape")
  tab.finger_down(css(".stage"), 260.0, 170.0)
  tab.finger_up()
  expect tab.count(css(".leaving")) == 9 and tab.bounding_box(css(".hand")) == hand
  expect not covers_any(tab, "Cut", ".selection, .person, .hand")
}
