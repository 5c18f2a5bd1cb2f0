import test_tabs { css, open_tab }

with test_tabs

test "the cloth lies on the table with its sections in order" {
  tab = open_tab("/")
  expect tab.texts(css(".piece text")).join(" ") == "1 2 3 4 5 6 7 8 9 10 11 12"
}
