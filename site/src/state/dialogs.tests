import json
import test_tabs { BrowserTab, css, open_tab }

import ../testing/doodles { with_mochi }
import ../testing/paths { quoted_after }
import ../testing/visitor {
  begin_line, change_dog, choice_of, choose_earlier, dogs_shown, draw_line, earlier_dogs,
  is_reshaping, leashes_lit, move_to, open_with_four_dogs, open_with_the_line, open_with_the_loop,
  place_of_dog, places_of_dogs, saved_picture, status, stored_doodle, tap,
}

with test_tabs

fn is_choosing(tab: BrowserTab) -> Bool { tab.count(css("dialog")) == 1 }

// The color and the path of each strand that's painted, in order.
fn strands(tab: BrowserTab) -> List<(Text, Text)> {
  svg = saved_picture(tab)
  (classes, paths) =
    (quoted_after(`class="strand leash-`, svg), quoted_after(`class="color" d="`, svg))
  List.filled_by(paths.size, at => (Text(classes[at].cut(' ').0), paths[at]))
}

fn recolored(painted: [(Text, Text)], from: Str, to: Str) -> List<(Text, Text)> {
  painted.map(((color, path)) => (if color == from { Text(to) } else { color }, path))
}

test "there's no Change dog until a dog is lit" {
  tab = open_with_four_dogs()
  move_to(tab, (500, 120))
  tab.press("d")
  expect not tab.is_visible("Change dog") and not is_choosing(tab)
  tap(tab, (500, 120))
  expect tab.is_visible("Change dog") and tab.is_visible("Send Mochi home")
}

test "Maple takes Mochi's place, and the sky leash runs just where the green one did" {
  tab = open_with_four_dogs()
  (mochi, before) = (place_of_dog(tab, :green), strands(tab))
  tap(tab, (500, 120))
  journey = "It passes 1 fork, and is plaited over 4 times and under 5."
  expect status(tab) == "Mochi the shiba is on the green leash. {journey}"
  tab.click("Change dog")
  tab.click("Maple the golden retriever, sky leash")
  expect not is_choosing(tab) and leashes_lit(tab) == [:sky] and place_of_dog(tab, :sky) == mochi
  expect status(tab) == "Maple the golden retriever takes Mochi’s place, on the sky leash."
  expect strands(tab) == recolored(before, "green", "sky")
  expect tab.count(css(".stage .leash-green")) == 0
  expect tab.count(css(".roster button.leash-sky")) == 1
    and tab.is_visible(css(".spare.leash-green"))

  tab.press("escape")
  expect leashes_lit(tab) == []
  tap(tab, (500, 120))
  expect leashes_lit(tab) == [:sky]
  expect status(tab) == "Maple the golden retriever is on the sky leash. {journey}"
}

test "changing a dog is one step of Undo and is saved, and a branch then brings the first spare dog" {
  tab = open_with_four_dogs()
  before = saved_picture(tab)
  change_dog(tab, :green, :sky)
  tab.press("escape")
  tab.click("Undo")
  expect saved_picture(tab) == before
  tab.click("Redo")
  expect dogs_shown(tab) == [:red, :blue, :yellow, :sky]
  tab.reload()
  expect dogs_shown(tab) == [:red, :blue, :yellow, :sky]
  draw_line(tab, [(700, 330), (760, 600)])
  expect status(tab).starts_with("Mochi the shiba takes the green leash. The walker now holds 5,")
}

test "a dog is changed in Reshape, keeps its side of a loop, and can then be sent home" {
  tab = open_with_the_loop()
  tab.click("Reshape")
  before = strands(tab)
  change_dog(tab, :red, :white)
  expect strands(tab) == recolored(before, "red", "white") and is_reshaping(tab)
  tab.press("escape")
  tap(tab, (1098, 330))
  tab.press("delete")
  expect dogs_shown(tab) == [:blue, :yellow]
}

test "a dog that's already out swaps places with the lit one" {
  tab = open_with_four_dogs()
  (places, before) = (places_of_dogs(tab), strands(tab))
  change_dog(tab, :green, :red)
  expect status(tab) == "Biscuit the beagle swaps places with Mochi." and leashes_lit(tab) == [:red]
  expect places_of_dogs(tab)[..4] == [places[3], places[1], places[2], places[0]]
  expect strands(tab)
    == recolored(recolored(recolored(before, "red", "?"), "green", "red"), "?", "green")
  tab.click("Undo")
  expect places_of_dogs(tab) == places and strands(tab) == before
}

test "Escape, closing the choice or choosing the lit dog changes nothing" {
  tab = open_tab("/")
  tab.click("Bruno the Saint Bernard")
  (before, said) = (saved_picture(tab), status(tab))
  tab.click("Change dog")
  match each(0..3) {
    0 => tab.press("escape")
    1 => tab.click("Close")
    else => tab.click(choice_of(:white))
  }

  expect not is_choosing(tab) and leashes_lit(tab) == [:white]
  expect saved_picture(tab) == before and status(tab) == said and tab.is_disabled("Undo")
  tab.click("Change dog")
  tab.click(choice_of(:white))
  expect tab.is_disabled("Undo")
  tab.click("Start over")
  expect tab.is_disabled("Earlier doodles")
}

test "the sample is put by once one of its dogs has been changed" {
  tab = open_tab("/")
  change_dog(tab, :white, :lime)
  tab.click("Start over")
  expect earlier_dogs(tab) == [9]
  choose_earlier(tab, 0)
  expect dogs_shown(tab).has(:lime) and not dogs_shown(tab).has(:white)
}

test "a dog is changed by keyboard alone, and the focus goes to its face" {
  tab = open_with_the_line()
  frank = place_of_dog(tab, :yellow)
  tab.press_in("Frank the dachshund", "enter")
  tab.press("d")
  expect tab.is_focused(choice_of(:yellow))
  for _ in 0..8 { tab.press("tab") }
  tab.press("enter")
  expect dogs_shown(tab) == [:red, :blue, :wine] and place_of_dog(tab, :wine) == frank
  expect leashes_lit(tab) == [:wine] and tab.is_focused(css(".roster button.leash-wine"))
  tab.press("ctrl+z")
  expect dogs_shown(tab) == [:red, :blue, :yellow]
}

test "no shortcut reaches the page while the choice is open" {
  tab = open_with_the_line()
  tab.click("Frank the dachshund")
  tab.press("d")
  if each(true, false) { tab.click(css("dialog h2")) }
  for key in ["s", "a", "delete", "ctrl+z", "d"] { tab.press(key) }
  expect is_choosing(tab) and dogs_shown(tab) == [:red, :blue, :yellow]
}

test "a press that was under way when the choice opened draws nothing" {
  tab = open_with_the_line()
  tab.click("Frank the dachshund")
  begin_line(tab, [(400, 330)])
  for key in ["d", "escape"] { tab.press(key) }
  move_to(tab, (500, 120))
  tab.pointer_up()
  expect dogs_shown(tab).size == 3 and leashes_lit(tab) == [:yellow]
}

test "Start over in another tab closes the choice" {
  first = open_with_the_line()
  first.click("Domino the Dalmatian")
  first.click("Change dog")
  second = open_tab("/")
  expect is_choosing(first)
  second.click("Start over")
  expect not is_choosing(first) and dogs_shown(first) == [] and dogs_shown(second) == []
}

test "Change dog stays closed after another tab's change, even if that keeps the dog or is undone" {
  first = open_with_the_line()
  first.click("Domino the Dalmatian")
  first.click("Change dog")
  second = open_tab("/")
  second.click("Add a dog")
  expect not is_choosing(first) and dogs_shown(first).size == 4
  second.click("Undo")
  expect not is_choosing(first) and dogs_shown(first).size == 3
  first.click("Change dog")
  first.click(choice_of(:sky))
  expect dogs_shown(second) == [:red, :yellow, :sky]
}

test "a tab that slept through another's change doesn't save over it" {
  tab = open_with_the_line()
  tab.click("Domino the Dalmatian")
  tab.click("Change dog")
  tab.store(:local, "doodle", json.encode(with_mochi().to_save()), is_heard: false)
  tab.click(choice_of(:sky))
  expect not is_choosing(tab) and dogs_shown(tab) == [:red, :blue, :yellow, :green]
  expect stored_doodle(tab) == with_mochi()
}
