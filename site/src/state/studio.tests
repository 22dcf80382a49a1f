import test_tabs { css, open_tab }

import ../testing/visitor { dogs_shown, draw_line, is_dog_near, open_with_three_dogs }

with test_tabs

test "a doodle is still there after a reload, and so is an undo of it" {
  tab = open_with_three_dogs()
  draw_line(tab, [(500, 330), (560, 100)])
  draw_line(tab, [(400, 330), (440, 600)])
  tab.click("Undo")
  tab.reload()
  expect dogs_shown(tab).size == 4 and is_dog_near(tab, :green, (560, 100))
}

test "a second tab's change is shown, and can't be erased by Undo" {
  first = open_tab("/")
  first.click("Start over")
  first.click("Undo")
  second = open_tab("/")
  second.click("Start over")
  expect dogs_shown(first) == [] and first.is_disabled("Undo") and first.is_disabled("Redo")
}

test "if what's saved is damaged, the page opens with the sample" {
  tab = open_tab("/")
  broken = `{"sheet":"wide","spans":[{"line":{"poses":[]},"ending":{"fork":[1,2]}}]}`
  tab.store(:local, "doodle", each("nonsense", broken))
  tab.reload()
  expect dogs_shown(tab).size == 9
}

test "the page goes on working when nothing can be saved" {
  tab = open_tab("/")
  tab.set_storage_full(true)
  tab.click("Start over")
  expect dogs_shown(tab) == []
  tab.click("Undo")
  expect dogs_shown(tab).size == 9
}
