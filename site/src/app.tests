import test_tabs { css, open_tab }

with test_tabs

test "the first crevasse opens with three wedges laid" {
  tab = open_tab("/")
  expect tab.texts(css(".scene .block")) == ["C", "D", "A"]
  expect tab.count(css(".aim")) == 1
}
