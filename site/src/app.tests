import test_tabs { css, open_tab }

with test_tabs

test "the first garden has a blue sky" {
  sky = open_tab("/").color_at(css("#garden"), 1100, 20)
  expect sky.b > sky.g > sky.r
}
