import test_tabs { BrowserTab, css, open_tab, wait }

import ../visitor {
  choose_earlier, dogs_shown, earlier_dogs, open_with_four_dogs, places_of_dogs, saved_picture,
}

with test_tabs

test "my doodle outlasts seven surprises and a reload, and opens just as it was" {
  set_time_limit(120s)
  tab = open_with_four_dogs()
  picture = saved_picture(tab)
  for _ in 0..7 { tab.click("Surprise me") }
  seventh = places_of_dogs(tab)
  tab.reload()
  expect earlier_dogs(tab) == [4]
  choose_earlier(tab, 0)
  expect dogs_shown(tab) == [:red, :blue, :yellow, :green] and saved_picture(tab) == picture
  tab.click("Undo")
  expect places_of_dogs(tab) == seventh and earlier_dogs(tab) == [4]
}
