import test_tabs { css, open_tab }

with test_tabs

test "the page opens with a braid" {
  tab = open_tab("/")
  expect tab.count(css(".patch:first-of-type .strand, .patch .leash-red")) > 0
}
