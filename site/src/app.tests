import test_tabs { css, open_tab }

test "the page opens on a table of compasses" with test_tabs {
  tab = open_tab("/")
  expect tab.count(css(".cell")) == 16 and tab.count(css(".cell .compass")) == 6
}
