import test_tabs { css, open_tab, wait }

import ../visitor { dogs_shown, draw_line, is_reshaping, open_with_four_dogs, status }

with test_tabs

test "Reshape stays on until it's pressed again, and says what can be done" {
  tab = open_with_four_dogs()
  expect not is_reshaping(tab)
  tab.press("r")
  expect is_reshaping(tab) and status(tab).starts_with("Drag a stretch to bend it")
  for key in ["escape", "a", "s", "ctrl+z"] { tab.press(key) }
  expect is_reshaping(tab)
  tab.click("Reshape")
  expect not is_reshaping(tab) and status(tab).starts_with("Draw out from a braid")
}

test "Reshape is off after a reload, and off and disabled on a blank page" {
  tab = open_tab("/")
  tab.click("Reshape")
  tab.reload()
  expect not is_reshaping(tab)
  tab.click("Reshape")
  tab.click("Start over")
  tab.press("r")
  expect not is_reshaping(tab) and tab.is_disabled("Reshape")
  tab.press("a")
  expect not is_reshaping(tab) and not tab.is_disabled("Reshape")
}

test "in Reshape, a drag from the grass to a braid draws nothing" {
  tab = open_with_four_dogs()
  tab.click("Reshape")
  wait(2s)
  draw_line(tab, [(700, 600), (650, 330)])
  expect dogs_shown(tab).size == 4 and tab.count(css(".ink, .drying, .selection")) == 0
}
