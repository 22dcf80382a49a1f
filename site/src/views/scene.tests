import test_tabs { BrowserTab, css, open_tab }

import ../picture/paint { painted_patches }
import ../testing/doodles { surface_of }
import ../testing/painter { coats_of }
import ../testing/paths { numbers_in, quoted_after }
import ../testing/visitor { dogs_shown, draw_line, open_blank_page, saved_picture, stored_doodle }

with test_tabs

test "each dog wears the color of the leash that ends at it" {
  tab = open_tab("/")
  tab.click("Surprise me")
  for leash in Leash.all {
    expect tab.count(css(".dog-{leash.name} .leash-{leash.name} .bandana")) == 1
  }
}

// How far across the page a leash first rises on top of another.
fn first_rise(tab: BrowserTab, leash: Leash) -> F64 {
  path = tab.attribute(css(".ground-shadow + .patch .leash-{leash.name} .sheen"), "d")
  numbers_in(path else panic("the {leash.name} leash is never on top"))[0]
}

test "in a twist, the two leashes are drawn on top by turns" {
  tab = open_blank_page()
  draw_line(tab, [(170, 330), (394, 330)])
  expect dogs_shown(tab) == [:red] and tab.count(css(".sheen")) == 0

  // The trunk is now ten rows of about 11. After five that fan out, blue goes over in the sixth and
  // red in the eighth, and each rises half a row early.
  draw_line(tab, [(332, 330), (332, 80)])
  expect first_rise(tab, :blue).is_near(170.0 + 4.5 * 11.0, 4.0)
  expect first_rise(tab, :red).is_near(170.0 + 6.5 * 11.0, 4.0)
}

test "the page paints the coats in the order that the model of painting is given them" {
  tab = open_tab("/")
  tab.click("Surprise me")
  svg = saved_picture(tab)
  surface = surface_of(stored_doodle(tab))

  coats = coats_of(surface)
  expect quoted_after(`class="strand leash-`, svg) == coats.map(coat => Text(coat.leash.name))
  expect quoted_after(`class="outline" d="`, svg) == coats.map(coat => coat.path)
  expect quoted_after(`class="color" d="`, svg)
    == painted_patches(surface)
      .flat_map(patch => patch.lower + patch.upper)
      .map(paths => paths.color)

  // An outline is wider than its color, and would hide it if it came second.
  layers = quoted_after(`<path class="`, svg).filter(it => it == "outline" or it == "color")
  expect layers.chunks(2).all(pair => pair == ["outline", "color"])
}

test "a crossing's shadow is on the page, and in the saved picture" {
  tab = open_blank_page()
  draw_line(tab, [(170, 330), (1002, 330)])
  expect tab.count(css(".overpass")) == 0
  draw_line(tab, [(300, 330), (400, 540), (600, 540), (600, 60)])
  expect tab.count(css(".patch .overpass")) > 0
  svg = saved_picture(tab)
  expect svg.contains(`class="overpass"`) and svg.contains(".overpass \{")
}
