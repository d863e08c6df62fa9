import test_tabs { css, open_tab }

test "the whole family and the whole wardrobe are there" with test_tabs {
  tab = open_tab("/")
  expect tab.count(css(".doll")) == 5 and tab.count(css(".hanger")) == 26
}
