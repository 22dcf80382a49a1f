import test_tabs { BoundingBox, BrowserTab, css, wait }

import ../testing/visitor {
  change_dog, choice_of, dogs_shown, draw_line, leashes_lit, open_window, status, tap,
}
import ../words

with test_tabs

// A touch at a place on the screen, whatever is there.
fn touch(tab: BrowserTab, x: F64, y: F64) {
  tab.finger_down(css("main"), x, y)
  tab.finger_up()
}

test "a second touch on a dog at the top of a phone's picture puts its light out" {
  x = each(280, 430)
  tab = open_window(390, 664, is_touch: true, is_still: true)
  tab.click("Start over")
  draw_line(tab, [(165, 125), (330, 300), (330, 900)])
  draw_line(tab, [(330, 400), (450, 250), (x, 80)])
  wait(1s)
  stage = tab.bounding_box(css(".stage"))
  scale = stage.height / 1040.0
  (across, down) = (stage.x + stage.width / 2.0 + F64(x - 320) * scale, stage.y + 55.0 * scale)
  touch(tab, across, down)
  expect leashes_lit(tab) == [:green] and tab.is_visible("Send Mochi home")
  touch(tab, across, down)
  expect dogs_shown(tab).size == 4 and tab.count(css("dialog")) == 0
  expect leashes_lit(tab) == []
}

fn covers_any(tab: BrowserTab, button: Str, selector: Str) -> Bool {
  box = tab.bounding_box(button)
  tab.bounding_boxes(css(selector)).any(it => it.overlaps(box))
}

test "on a small phone, the buttons hide no dog and none of the walker, who stays put" {
  set_time_limit(120s)
  tab = open_window(320, 568, is_touch: true, is_still: true)
  hand = tab.bounding_box(css(".hand"))
  expect dogs_shown(tab).size == 9
  for leash in dogs_shown(tab) {
    tab.tap(words.full_name(leash))
    expect tab.bounding_box(css(".hand")) == hand
    for button in ["Send {leash.dog} home", "Change dog"] {
      expect not covers_any(tab, button, ".dog, .person, .hand")
    }
  }

  tab.tap("Reshape")
  tab.finger_down(css(".stage"), 260.0, 170.0)
  tab.finger_up()
  expect tab.count(css(".leaving")) == 9 and tab.bounding_box(css(".hand")) == hand
  expect not covers_any(tab, "Cut", ".selection, .person, .hand")
}

test "on a small phone, Change dog, Send home and Cut can each be pressed" {
  tab = open_window(320, 568, is_touch: true, is_still: true)
  for target in ["Duchess the poodle", "Change dog", choice_of(:sky), "Send Maple home"] {
    tab.tap(target)
  }

  expect status(tab) == "Maple has gone home." and dogs_shown(tab).size == 8
  tab.tap("Reshape")
  tap(tab, (260, 170))
  tab.tap("Cut")
  expect dogs_shown(tab) == []
}

// Common screens, and those on each side of every size at which the page is laid out differently.
const widths = [320, 360, 390, 568, 640, 700, 701, 760, 761, 900, 901, 1150, 1151, 1280, 1920]
const heights = [360, 480, 481, 568, 844, 1200]

// Each button is whole and on the screen, and is clear of the picture and of all else that's used.
fn expect_room_for(tab: BrowserTab, buttons: [Str], width: Int) {
  var taken = tab.bounding_boxes(css(".stage, .toolbar button, footer [role=status], .roster > *"))
  for button in buttons {
    box = tab.bounding_box(button)
    expect box.x >= 0.0 and box.y >= 0.0 and box.x + box.width <= F64(width)
    expect min(box.width, box.height) >= 32.0 and not tab.overflows_horizontally(button)
    expect taken.all(it => not it.overlaps(box))
    taken.push(box)
  }
}

// The stage's box on each screen.
fn stages_with(tab: BrowserTab, buttons: [Str]) -> List<BoundingBox> {
  var stages = List<BoundingBox>()
  for width in widths {
    for height in heights {
      tab.resize(width, height)
      expect_room_for(tab, buttons, width)
      stages.push(tab.bounding_box(css(".stage")))
    }
  }

  stages
}

test "on any screen, no button comes up over the picture, and the picture doesn't move" {
  set_time_limit(240s)
  tab = open_window(1280, 800, is_touch: each(true, false), is_still: true)
  tab.click("Start over")
  draw_line(tab, [(170, 330), (380, 330)])

  // Duchess has the widest name.
  change_dog(tab, :red, :pink)
  lit = stages_with(tab, ["Send Duchess home", "Change dog"])
  tab.click("Reshape")
  plain = stages_with(tab, [])
  tap(tab, (260, 330))
  expect lit == plain and stages_with(tab, ["Cut"]) == plain
}
