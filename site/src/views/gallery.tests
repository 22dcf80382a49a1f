import json
import test_tabs { BrowserTab, css }

import ../doodle/pruning { without }
import ../drawing/sample { sample }
import ../testing/doodles { the_line, three_dogs }
import ../testing/visitor { dogs_shown, leashes_lit, open_window }

with test_tabs

// The list has doodles of 3, 9, 9, 3 and 8 dogs.
fn open_with_five(width: Int, height: Int) -> BrowserTab {
  tab = open_window(width, height)
  five = [three_dogs(), sample(:wide), sample(:tall), the_line(), without(sample(:wide), :red)]
  tab.store(:local, "earlier-doodles", json.encode(five.map(it => it.draft())))
  tab.reload()
  tab
}

test "each earlier doodle is pictured with its own leashes and dogs" {
  tab = open_with_five(1280, 800)
  tab.click("Earlier doodles")
  expect tab.texts(css("dialog li")) == ["3 dogs", "9 dogs", "9 dogs", "3 dogs", "8 dogs"]
  expect tab.count(css("li:nth-child(1) .thread")) == 3 and tab.count(css("li .bandana")) == 32
  expect tab.attribute(css("li:nth-child(1) .leash-red > .color"), "d")
    == whole_leash(Layout.of(three_dogs()), :red)
  expect tab.attribute(css("li:nth-child(3) svg"), "viewBox") == "0 0 640 1040"
}

test "an earlier doodle can be chosen by keyboard, and no shortcut reaches the page meanwhile" {
  tab = open_with_five(1280, 800)
  tab.click("Juno the husky")
  tab.press_in("Earlier doodles", "enter")
  expect tab.is_focused("Doodle 1, with 3 dogs")
  for key in ["s", "delete", "escape"] { tab.press(key) }
  expect tab.count(css("dialog")) == 0 and tab.is_disabled("Undo")
  expect tab.is_focused("Earlier doodles")
  for key in ["enter", "tab", "tab", "tab", "tab", "enter"] { tab.press(key) }
  expect tab.count(css("dialog")) == 0 and tab.is_focused("Earlier doodles")
  expect dogs_shown(tab).size == 8 and leashes_lit(tab) == []
}

test "Earlier doodles and its list fit any window, and work by touch" {
  (width, height) = each((320, 640), (390, 800), (720, 360), (910, 700), (1050, 700), (1160, 700))
  tab = open_with_five(width, height)
  expect not tab.overflows_horizontally(css("html"))
    and not tab.overflows_horizontally(css("main > header"))
  expect tab.bounding_box("Earlier doodles").width >= 24.0
  tab.tap("Earlier doodles")
  for box in tab.bounding_boxes(css("dialog li")) {
    expect box.x >= 0.0 and box.x + box.width <= F64(width) and box.width >= 100.0
  }

  tab.tap("Doodle 5, with 8 dogs")
  expect dogs_shown(tab).size == 8
}
