import test_tabs { BrowserTab, css, open_tab, wait }

import ../doodle/layout { Layout }
import ../geometry/point { Point }
import ../rules/leash { Leash }
import ../testing/doodles { span_to }
import ../testing/visitor {
  begin_line, dogs_shown, draw_line, earlier_dogs, is_reshaping, move_to, open_window,
  open_with_four_dogs, open_with_the_line, open_with_the_loop, place_of, place_of_dog,
  places_of_dogs, saved_picture, status, stored_doodle,
}

with test_tabs

test "Reshape stays on until it's pressed again, and says what can be done" {
  tab = open_with_four_dogs()
  expect not is_reshaping(tab)
  tab.press("r")
  expect is_reshaping(tab) and status(tab).starts_with("Drag a stretch to bend it")
  for key in ["escape", "a", "s", "ctrl+z"] { tab.press(key) }
  expect is_reshaping(tab)
  tab.click("Reshape")
  expect not is_reshaping(tab) and status(tab).starts_with("Draw out from a braid")
}

test "Reshape is off after a reload, and off and disabled on a blank page" {
  tab = open_tab("/")
  tab.click("Reshape")
  tab.reload()
  expect not is_reshaping(tab)
  tab.click("Reshape")
  tab.click("Start over")
  tab.press("r")
  expect not is_reshaping(tab) and tab.is_disabled("Reshape")
  tab.press("a")
  expect not is_reshaping(tab) and not tab.is_disabled("Reshape")
}

test "in Reshape, a drag from the grass to a braid draws nothing" {
  tab = open_with_four_dogs()
  tab.click("Reshape")
  wait(2s)
  draw_line(tab, [(700, 600), (650, 330)])
  expect dogs_shown(tab).size == 4 and tab.count(css(".ink, .drying, .selection")) == 0
}

test "a bend is plaited to suit, is one step of Undo, and can be drawn from" {
  tab = open_with_four_dogs()
  (picture, dogs, crossings) = (saved_picture(tab), places_of_dogs(tab), tab.count(css(".sheen")))
  tab.click("Reshape")
  draw_line(tab, [(650, 330), (650, 400), (650, 480)])
  bent = saved_picture(tab)
  layout = Layout.of(stored_doodle(tab))
  span = layout.spines.find_where(it => it.passes_within(15.0, Point { x: 650.0, y: 480.0 }))
  expect layout.weave.braids[span else panic("the braid isn't there")].count == 3
  expect tab.count(css(".sheen")) > crossings and places_of_dogs(tab) == dogs

  tab.click("Undo")
  expect saved_picture(tab) == picture
  tab.click("Redo")
  expect saved_picture(tab) == bent
  tab.click("Reshape")
  draw_line(tab, [(650, 480), (720, 640)])
  expect status(tab).starts_with("Duchess the poodle takes the pink leash.")
}

test "a dog's leash shortens or grows to suit, and she lands clear of the others" {
  tab = open_with_four_dogs()
  others = [Leash.red, Leash.blue, Leash.yellow].map(leash => (leash, place_of_dog(tab, leash)))
  tab.click("Reshape")
  draw_line(tab, [(500, 120), (470, 200)])
  doodle = stored_doodle(tab)
  line = doodle.lines[span_to(doodle, :green)]
  expect place_of_dog(tab, :green).distance_to(Point { x: 470.0, y: 200.0 }) < 10.0
  expect line.length() < 220.0 and line.poses.all(pose => -1.5 < pose.angle <= 0.1)

  begin_line(tab, [(470, 200), (1060, 240)])
  coming = tab.attribute(css(".pulled .coming-dog"), "transform")
  tab.pointer_up()
  expect tab.attribute(css(".dog-green"), "transform") == coming
  expect place_of_dog(tab, :green).distance_to(place_of_dog(tab, :blue)) <= 100.0
  for (leash, seat) in others {
    expect place_of_dog(tab, leash).distance_to(seat) <= 5.0
    expect place_of_dog(tab, leash).distance_to(place_of_dog(tab, :green)) >= 60.0
  }
}

fn handles_shown(tab: BrowserTab) -> List<Point> {
  List.filled_by(tab.count(css(".handle")), at => {
    place_of(tab, ".stage > :nth-child({at + 1} of .handle)")
  })
}

fn has_handle_near(tab: BrowserTab, x: F64, y: F64, reach: F64) -> Bool {
  handles_shown(tab).any(it => it.distance_to(Point { x, y }) < reach)
}

test "two close forks share a handle, and their dogs stay where they are when it's dragged" {
  tab = open_with_the_line()
  seats = [Leash.red, Leash.blue, Leash.yellow].map(leash => (leash, place_of_dog(tab, leash)))
  expect handles_shown(tab) == []
  tab.click("Reshape")
  expect handles_shown(tab).size == 1 and has_handle_near(tab, 938.0, 330.0, 5.0)
  draw_line(tab, [(938, 330), (700, 330)])
  doodle = stored_doodle(tab)
  expect doodle.lines[0].end().at.distance_to(Point { x: 700.0, y: 330.0 }) < 30.0
  for (leash, seat) in seats {
    expect place_of_dog(tab, leash).distance_to(seat) < 5.0
    expect doodle.lines[span_to(doodle, leash)].length() > 370.0
  }
}

test "a fork can be dragged off its line, and keeps its counts" {
  tab = open_with_four_dogs()
  tab.click("Reshape")
  begin_line(tab, [(370, 330), (420, 420)])
  expect has_handle_near(tab, 420.0, 420.0, 5.0)
  tab.pointer_up()
  layout = Layout.of(stored_doodle(tab))
  expect layout.spines[0].end().at.distance_to(Point { x: 420.0, y: 420.0 }) < 15.0
  expect layout.doodle.endings()[0] == :fork(1, 2) and layout.doodle.shares.counts[..3] == [4, 1, 3]
}

test "a join that's dragged at the next fork stops while it has room to plait, and says so" {
  tab = open_with_the_loop()
  tab.click("Reshape")
  draw_line(tab, [(642, 330), (1000, 330)])
  expect status(tab).ends_with("a join would have no room to plait.")
  expect has_handle_near(tab, 825.0, 330.0, 65.0) and handles_shown(tab).size == 3
  expect stored_doodle(tab).shares.counts[..4] == [3, 2, 1, 3]
}

// The strands' colors as they leave the hand, and then those of the slack strands.
fn colors(tab: BrowserTab) -> List<Text?> {
  at_hand = List.filled_by(4, at => ".ground-shadow + .patch > g:nth-of-type({at + 1})")
  slack = List.filled_by(tab.count(css(".thread")), at => ".thread:nth-child({at + 1})")
  (at_hand + slack).map(it => tab.attribute(css(it), "class"))
}

test "while a stretch is dragged, its new shape is shown and no color changes" {
  tab = open_with_four_dogs()
  plaited = colors(tab)
  tab.click("Reshape")
  begin_line(tab, [(650, 330), (650, 350)])
  first = colors(tab)
  expect first[..plaited.size] == plaited and first.size == plaited.size + 3
  for y in 380..=600 by 44 {
    move_to(tab, (650, y))
    box = tab.bounding_box(css(".pulled"))
    scale = box.width / 560.0
    expect colors(tab) == first and (box.height / scale).is_near(F64(y - 330) + 20.0, 15.0)
  }

  tab.pointer_up()
  expect tab.count(css(".pulled, .left-behind")) == 0
}

test "a drag that's stopped says why, both then and afterward" {
  tab = open_with_the_loop()
  tab.click("Reshape")
  begin_line(tab, [(215, 330), (215, 500)])
  reason = "That’s as far as it goes. Any further, and a braid could bunch up in too tight a turn."
  expect status(tab) == reason and tab.texts(css(".tag")) == ["Too tight"]
  tab.pointer_up()
  expect status(tab) == reason and tab.count(css(".tag")) == 0
}

test "a drag that comes back to where it began isn't a step to undo" {
  tab = open_tab("/")
  tab.click("Reshape")
  draw_line(tab, [(300, 385), (300, 450), (300, 385)])
  expect tab.is_disabled("Undo")
}

test "a drag is dropped if another tab changes the doodle" {
  first = open_with_four_dogs()
  first.click("Reshape")
  begin_line(first, [(650, 330), (650, 480)])
  (command, dogs) = each(("Surprise me", 12), ("Start over", 0))
  open_tab("/").click(command)
  move_to(first, (170, 330))
  expect first.count(css(".pulled, .ink")) == 0
  first.pointer_up()
  expect dogs_shown(first).size == dogs and first.is_disabled("Undo")
}

// The middle of a surprise's trunk, and a point beside that.
fn across_the_trunk(tab: BrowserTab) -> (Point, Point) {
  middle = Layout.of(stored_doodle(tab)).spines[0].pose_at(0.55)
  (middle.at, middle.beside(30.0))
}

fn press(tab: BrowserTab, is_touch: Bool, points: [Point]) {
  for index, Point { x, y } in points {
    if not is_touch {
      tab.point_at(css(".stage"), x, y)
      if index == 0 { tab.pointer_down() }
    } else if index == 0 {
      tab.finger_down(css(".stage"), x, y)
    } else {
      tab.finger_move(css(".stage"), x, y)
    }
  }
}

fn let_go(tab: BrowserTab, is_touch: Bool) {
  if is_touch { tab.finger_up() } else { tab.pointer_up() }
}

test "a surprise is only my own once a drag is finished, by mouse or on a phone" {
  set_time_limit(120s)
  is_touch = each(false, true)
  tab = if is_touch { open_window(390, 800, is_touch: true) } else { open_tab("/") }
  tab.click("Surprise me")
  wait(4s)
  tab.click("Reshape")
  (picture, (from, to)) = (saved_picture(tab), across_the_trunk(tab))
  press(tab, is_touch, [from, to])
  expect tab.count(css(".pulled .thread")) == 12
  if is_touch { tab.cancel_touch() } else { tab.press("escape") }
  if not is_touch { tab.pointer_up() }
  expect saved_picture(tab) == picture and tab.count(css(".pulled")) == 0
  tab.click("Start over")
  expect not is_reshaping(tab) and tab.is_disabled("Earlier doodles")

  tab.click("Surprise me")
  wait(4s)
  tab.click("Reshape")
  (surprise, (on_trunk, aside)) = (stored_doodle(tab), across_the_trunk(tab))
  press(tab, is_touch, [on_trunk, aside])
  let_go(tab, is_touch)
  bent = stored_doodle(tab)
  tab.reload()
  wait(4s)
  expect bent.lines[0] != surprise.lines[0] and not is_reshaping(tab)
  tab.click("Reshape")
  press(tab, is_touch, [across_the_trunk(tab).0])
  let_go(tab, is_touch)
  tab.click("Cut")
  expect dogs_shown(tab) == [] and earlier_dogs(tab) == [12]
  visitor.choose_earlier(tab, 0)
  expect stored_doodle(tab) == bent
}
