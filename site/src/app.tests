import test_tabs { css, open_tab }

test "the first visit shows a gate, with its pieces numbered in order" with test_tabs {
  tab = open_tab("/")
  expect tab.texts(css("#stage .plank")) == ["1", "2", "3", "4", "5"]
}
