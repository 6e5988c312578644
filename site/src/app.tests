import test_tabs { css, open_tab }

with test_tabs

test "the first garden has a blue sky" {
  sky = open_tab("/").color_at(css("#garden"), 1100, 20)
  expect sky.b > sky.g > sky.r
}

test "the first garden has a pond between two banks of earth" {
  tab = open_tab("/")
  colors = [300.0, 640.0, 1000.0].map(x => tab.color_at(css("#garden"), x, 660))
  expect colors.map(color => color.b > color.r) == [false, true, false]
}

test "the basilisk waits on the first bank, in his red bow tie" {
  tie = open_tab("/").color_at(css("#garden"), 202, 555)
  expect (tie.r, tie.g, tie.b) == (0xe8, 0x41, 0x3c)
}
