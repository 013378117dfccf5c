import test_tabs { css, open_tab }

with test_tabs

test "the map has every town, railway and sea lane" {
  tab = open_tab("/")
  expect tab.count(css(".town")) == 13
  expect tab.count(css(".rails")) == 11 and tab.count(css(".sea-lane")) == 8
}
