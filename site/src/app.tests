import test_tabs { css, open_tab }

test "only the things that are in sight are drawn" with test_tabs {
  tab = open_tab("/")
  expect tab.count(css("[data-thing]")) == 7
  expect tab.count(css("[data-thing=wool]")) == 1 and tab.count(css("[data-thing=shoe]")) == 0
}
