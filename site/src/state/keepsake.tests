import test_tabs { open_tab }

import ../rules/leash { Leash }

test "the saved picture has the dogs, the lit leash and the styles that they need" with test_tabs {
  tab = open_tab("/")
  tab.click("Juno the husky")
  tab.click("Save picture")
  [file] = tab.downloads() else panic("there isn't just one download")
  svg = file.text()
  expect file.name == "braids-that-branch.svg" and svg.contains(`viewBox="0 0 1280 700"`)
  expect svg.split_text(`class="dog `).list().size - 1 == 9
  expect svg.contains("shine leash-violet") and svg.contains(".leash-violet \{")
}

test "each of the twelve leashes has a color of its own" {
  colors = Leash.all.map(leash => {
    (_, rest) = styles.cut_text(".leash-{leash.name} \{ --leash: ")
    Text((rest else panic("the {leash.name} leash has no color")).first_bytes(7))
  })

  expect Set.of(colors).size == 12
}
