import test_tabs { open_tab }

import ../rules/leash { Leash }

test "the saved picture has the dogs, the lit leash and the styles that they need" with test_tabs {
  tab = open_tab("/")
  tab.click("Juno the husky")
  tab.click("Save picture")
  [file] = tab.downloads() else panic("there isn't just one download")
  svg = file.text()
  expect file.name == "braids-that-branch.svg" and svg.contains(`viewBox="0 0 1280 700"`)
  expect svg.split_text(`class="dog `).list().size - 1 == 9
  expect svg.contains("shine leash-violet") and svg.contains(".leash-violet \{")
}

const page_styles: Str = embed "../../style.css"

fn color_after(opening: Str, css: Str) -> Text {
  (css.cut_text(opening).1 else panic("there's no {opening}")).first_bytes(7)
}

test "each of the twelve leashes has a color of its own, in the picture and in the row of faces" {
  colors = Leash.all.map(leash => color_after(".leash-{leash.name} \{ color: ", styles))
  expect Set.of(colors).size == 12
  expect colors
    == Leash.all.map(leash => color_after(".leash-{leash.name} \{ --leash: ", page_styles))
}
