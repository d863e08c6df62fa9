import test_tabs { css, open_tab }

test "the whole family is there" with test_tabs {
  tab = open_tab("/")
  expect tab.count(css(".doll")) == 5
}
