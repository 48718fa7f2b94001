import test_tabs { css, open_tab, wait }

test "the map has Ambria's amber on one bank, and Rosmark's rose on the other" with test_tabs {
  tab = open_tab("/")
  wait(100ms)
  (left, right) = (tab.color_at(css(".map"), 100, 220), tab.color_at(css(".map"), 100, 500))
  expect left.g - left.b > 30 and right.g - right.b < 20
}
