import test_tabs { css, open_tab }

with test_tabs

test "the page opens with a walker, a braid and nine dogs" {
  tab = open_tab("/")
  expect tab.count(css(".hand")) == 1 and tab.count(css(".dog")) == 9
  expect tab.count(css(".patch .leash-red")) > 0
}
