import test_tabs { css }

import ../testing/visitor { draw_line, open_with_three_dogs }

with test_tabs

test "the counts add up at each fork and join, and each count has its plait" {
  tab = open_with_three_dogs()
  draw_line(tab, [(850, 330), (860, 90)])
  draw_line(tab, [(370, 330), (420, 480), (560, 480), (600, 330)])
  draw_line(tab, [(490, 482), (560, 630)])
  expect tab.count(css(".count")) == 0
  tab.click("Counts")

  // The loop's upper side takes two. Its lower side takes the other two, and one for its own dog.
  expect tab.texts(css(".count")) == ["5", "2", "3", "2", "4", "1", "1", "1", "1", "1"]
  expect tab.texts(css(".plait"))
    == ["French sennit", "twist", "three-strand plait", "twist", "flat sennit"]
  tab.click("Counts")
  expect tab.count(css(".count")) == 0
}
