import test_tabs { BoundingBox, css }

import ../testing/visitor {
  choice_of, dogs_shown, leashes_lit, open_window, open_with_four_dogs, place_of_dog,
}

with test_tabs

test "Change dog shows each dog's face, name and color, and says which are out" {
  tab = open_with_four_dogs()
  tab.click("Mochi the shiba")
  tab.click("Change dog")
  expect tab.texts(css("dialog h2")) == ["Who takes Mochi’s place?"]
  expect tab.texts(css("dialog strong")).join(" ")
    == "Biscuit Domino Frank Mochi Duchess Juno Angus Waffles Bruno Pickle Snowy Maple"
  expect tab.texts(css("dialog .hue")).join(" ")
    == "red blue yellow green pink violet orange teal white lime wine sky"
  expect tab.texts(css("dialog small")).filter(it => it != "")
    == ["swaps places", "swaps places", "swaps places", "here now"]
  for leash in Leash.all {
    expect tab.count(css("dialog button.leash-{leash.name} .leash-{leash.name} .head")) == 1
  }
}

fn fits(box: BoundingBox, width: Int, height: Int) -> Bool {
  0.0 <= box.x <= F64(width) - box.width and 0.0 <= box.y <= F64(height) - box.height
}

test "Send home, Change dog and all twelve choices fit a phone, and work by touch" {
  (width, height) = each((390, 800), (320, 640), (720, 360), (640, 360))
  tab = open_window(width, height, is_touch: true)
  for button in ["Start over", "Add a dog", "Biscuit the beagle"] { tab.tap(button) }
  biscuit = place_of_dog(tab, :red)
  (home, change) = (tab.bounding_box("Send Biscuit home"), tab.bounding_box("Change dog"))
  expect fits(home, width, height) and fits(change, width, height) and not home.overlaps(change)

  tab.tap("Change dog")
  (dialog, choices) = (tab.bounding_box(css("dialog")), tab.bounding_boxes(css("dialog li button")))
  expect fits(dialog, width, height) and not tab.overflows_horizontally(css("dialog"))
  expect choices.size == 12
  for box in choices {
    expect box.y + box.height <= dialog.y + dialog.height and min(box.width, box.height) >= 44.0
  }

  tab.tap(choice_of(:violet))
  expect dogs_shown(tab) == [:blue, :yellow, :violet] and leashes_lit(tab) == [:violet]
  expect place_of_dog(tab, :violet) == biscuit
}
