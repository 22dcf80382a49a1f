import test_tabs { css, open_tab }

import ../testing/visitor {
  begin_line, dogs_shown, draw_line, leashes_lit, open_with_three_dogs, status,
}

with test_tabs

test "starting over can be undone and redone" {
  tab = open_tab("/")
  expect tab.is_disabled("Undo") and tab.is_disabled("Redo")
  tab.click("Start over")
  expect dogs_shown(tab) == [] and tab.is_disabled("Start over")
  tab.click("Undo")
  expect dogs_shown(tab).size == 9 and tab.is_disabled("Undo")
  tab.click("Redo")
  expect dogs_shown(tab) == [] and tab.is_disabled("Redo")
}

test "a refused line isn't a step to undo" {
  tab = open_with_three_dogs()
  draw_line(tab, [(500, 330), (560, 100)])
  draw_line(tab, [(300, 600), (600, 600)])
  tab.press("ctrl+z")
  expect dogs_shown(tab) == [:red, :blue, :yellow]
  tab.press("ctrl+shift+z")
  expect dogs_shown(tab) == [:red, :blue, :yellow, :green]
}

test "undoing in the middle of a line drops that line" {
  tab = open_with_three_dogs()
  draw_line(tab, [(500, 330), (560, 100)])
  begin_line(tab, [(400, 330), (440, 600)])
  tab.press("ctrl+z")
  tab.pointer_up()
  expect dogs_shown(tab).size == 3 and tab.count(css(".ink")) == 0
}

test "a dog that was lit when it went isn't lit when it comes back" {
  tab = open_tab("/")
  tab.click("Juno the husky")
  tab.click("Start over")
  tab.click("Undo")
  expect leashes_lit(tab) == []
}

test "a lit dog can be sent home, by its button or by Delete, and fetched back by Undo" {
  tab = open_tab("/")
  tab.press("delete")
  expect dogs_shown(tab).size == 9 and not tab.is_visible("Send Juno home")
  tab.click("Juno the husky")
  if each(true, false) { tab.click("Send Juno home") } else { tab.press("delete") }
  expect status(tab) == "Juno has gone home." and tab.count(css(".stage .leash-violet")) == 0
  expect dogs_shown(tab).size == 8 and tab.count(css(".dusk")) == 0
  tab.click("Undo")
  expect dogs_shown(tab).has(:violet)
}

test "the page says so when a loop goes with the dog that it needed" {
  tab = open_with_three_dogs()
  draw_line(tab, [(300, 330), (380, 190), (620, 190), (700, 330)])
  tab.click("Biscuit the beagle")
  tab.click("Send Biscuit home")
  expect status(tab) == "Biscuit has gone home."
  tab.click("Frank the dachshund")
  tab.click("Send Frank home")
  expect status(tab) == "Frank has gone home, and a branch that needed the leash has been unpicked."
}

test "a whole doodle can be made without a pointer" {
  tab = open_tab("/")
  tab.press_in("Start over", "enter")
  tab.press("a")
  expect dogs_shown(tab) == [:red, :blue, :yellow]
  for _ in 0..9 { tab.press("a") }
  expect dogs_shown(tab).size == 12 and tab.is_disabled("Add a dog")
}

test "a surprise replaces the doodle in one step" {
  tab = open_tab("/")
  tab.click("Surprise me")
  expect dogs_shown(tab).size == 12
  tab.click("Undo")
  expect dogs_shown(tab).size == 9
}

test "a key that's held down brings just one surprise" {
  tab = open_with_three_dogs()
  tab.key_down("s")
  for _ in 0..3 { tab.key_repeat("s") }
  tab.key_up("s")
  expect dogs_shown(tab).size == 12
  tab.click("Undo")
  expect dogs_shown(tab).size == 3
}

test "no key that's held down buries a doodle under more steps than there are dogs to add" {
  set_time_limit(120s)
  key = each(Command.all.map(it => Text(it.keys)).filter(it => it != "" and not it.has('+')))
  tab = open_tab("/")
  tab.click("Juno the husky")
  tab.key_down(key)
  for _ in 0..5 { tab.key_repeat(key) }
  tab.key_up(key)
  for _ in 0..3 { tab.press("ctrl+z") }
  expect dogs_shown(tab).size == 9 and tab.is_disabled("Undo")
}
