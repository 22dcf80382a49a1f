import test_tabs { css, open_tab }

import ../visitor { begin_line, dogs_shown, draw_line, leashes_lit, open_with_three_dogs }

with test_tabs

test "starting over can be undone and redone" {
  tab = open_tab("/")
  expect tab.is_disabled("Undo") and tab.is_disabled("Redo")
  tab.click("Start over")
  expect dogs_shown(tab) == [] and tab.is_disabled("Start over")
  tab.click("Undo")
  expect dogs_shown(tab).size == 9 and tab.is_disabled("Undo")
  tab.click("Redo")
  expect dogs_shown(tab) == [] and tab.is_disabled("Redo")
}

test "a refused line isn't a step to undo" {
  tab = open_with_three_dogs()
  draw_line(tab, [(500, 330), (560, 100)])
  draw_line(tab, [(300, 600), (600, 600)])
  tab.press("ctrl+z")
  expect dogs_shown(tab) == [:red, :blue, :yellow]
  tab.press("ctrl+shift+z")
  expect dogs_shown(tab) == [:red, :blue, :yellow, :green]
}

test "undoing in the middle of a line drops that line" {
  tab = open_with_three_dogs()
  draw_line(tab, [(500, 330), (560, 100)])
  begin_line(tab, [(400, 330), (440, 600)])
  tab.press("ctrl+z")
  tab.pointer_up()
  expect dogs_shown(tab).size == 3 and tab.count(css(".ink")) == 0
}

test "a dog that was lit when it went isn't lit when it comes back" {
  tab = open_tab("/")
  tab.click("Juno the husky")
  tab.click("Start over")
  tab.click("Undo")
  expect leashes_lit(tab) == []
}
