import test_tabs { BrowserTab, css, open_tab }

import ../rules/leash { Leash }
import ../testing/visitor {
  dogs_shown, draw_line, earlier_dogs, is_reshaping, leashes_lit, open_with_four_dogs,
  open_with_the_loop, saved_picture, status, stored_doodle, tap,
}

with test_tabs

fn dogs_marked(tab: BrowserTab) -> List<Leash> {
  Leash.all.filter(leash => tab.count(css(".leaving-{leash.name}")) == 1)
}

test "cutting either side of a loop leaves one plait of three" {
  tab = open_with_the_loop()
  tab.click("Reshape")
  tap(tab, (451, 146))
  expect dogs_marked(tab) == [] and leashes_lit(tab) == [] and tab.count(css(".selection")) == 1
  expect status(tab) == "Cut this stretch, and its leashes will take another way."
  tab.click("Cut")
  expect status(tab) == "The stretch is cut, and its leashes take another way."
  expect dogs_shown(tab).size == 3 and not tab.is_visible("Cut") and is_reshaping(tab)
  straight = stored_doodle(tab)
  expect straight.shares.counts == [3, 2, 1, 1, 1]
  expect straight.lines[0].poses.all(pose => pose.at.y.is_near(330.0, 1.0))

  tab.click("Undo")
  tap(tab, (458, 330))
  tab.press("delete")
  arched = stored_doodle(tab)
  expect dogs_shown(tab).size == 3 and arched.shares.counts == [3, 2, 1, 1, 1]
  expect arched.lines[0].poses.all(pose => pose.at.y < 200.0 or (pose.at.x - 450.0).abs() > 70.0)
}

test "a cut sends home the dog that was marked, and names her" {
  tab = open_with_the_loop()
  draw_line(tab, [(450, 150), (470, 30), (640, 60)])
  tab.click("Reshape")
  tap(tab, (551, 211))
  expect dogs_marked(tab) == []
  tab.click("Cut")
  expect dogs_shown(tab).size == 4 and stored_doodle(tab).shares.counts[..3] == [4, 1, 3]

  tab.click("Undo")
  tap(tab, (345, 244))
  expect dogs_marked(tab) == [:green] and status(tab) == "Cut this stretch, and Mochi will go home."
  tab.click("Cut")
  expect dogs_shown(tab) == [:red, :blue, :yellow] and status(tab) == "Mochi has gone home."
  expect stored_doodle(tab).lines
    .all(line => line.poses.all(it => it.at.x > 900.0 or it.at.y > 329.0))
}

test "a cut that leaves nothing is the same as Start over" {
  tab = open_with_the_loop()
  tab.click("Reshape")
  tap(tab, (each(240, 800), 330))
  expect dogs_marked(tab) == [:red, :blue, :yellow]
  tab.click("Cut")
  expect status(tab) == "Biscuit, Domino and Frank have gone home."
  expect tab.count(css(".patch")) == 0 and earlier_dogs(tab) == [3] and tab.is_disabled("Reshape")
  tab.click("Undo")
  expect stored_doodle(tab).join_count() == 1 and not is_reshaping(tab)
}

test "what's left of the sample is my own" {
  tab = open_tab("/")
  tab.click("Reshape")
  tap(tab, (1100, 560))
  tab.click("Cut")
  tab.click("Start over")
  expect earlier_dogs(tab) == [8]
}

test "a selection goes at a second touch, the grass, a dog, Escape, Undo or Reshape" {
  tab = open_with_four_dogs()
  tab.click("Reshape")
  tap(tab, (650, 330))
  expect tab.is_visible("Cut")
  match each(0..6) {
    0 => tap(tab, (700, 330))
    1 => tap(tab, (700, 600))
    2 => tab.click("Mochi the shiba")
    3 => tab.press("escape")
    4 => tab.click("Undo")
    else => tab.click("Reshape")
  }

  expect not tab.is_visible("Cut") and tab.count(css(".selection, .leaving")) == 0
}

test "touching a dog in Reshape still lights its leash, and Delete then sends just that dog home" {
  tab = open_with_four_dogs()
  tab.click("Reshape")
  tap(tab, (650, 330))
  tap(tab, (1098, 330))
  expect leashes_lit(tab) == [:red]
  tab.press("delete")
  expect dogs_shown(tab) == [:blue, :yellow, :green]
}

test "handles and marks aren't in a saved picture" {
  tab = open_with_four_dogs()
  before = saved_picture(tab)
  tab.click("Reshape")
  tap(tab, (650, 330))
  expect dogs_marked(tab).size == 3 and tab.count(css(".handle")) == 2
  expect saved_picture(tab) == before
}

test "a selection doesn't pass to a stretch of another tab's doodle" {
  first = open_with_four_dogs()
  first.click("Reshape")
  tap(first, (650, 330))
  open_tab("/").click("Surprise me")
  expect dogs_shown(first).size == 12 and not first.is_visible("Cut")
  first.press("delete")
  expect dogs_shown(first).size == 12
}
