import test_tabs { wait }
import ./player { glance_at, go_around, start_playing, stones }

with test_tabs

test "the bar lists the three newest stones, until each wakes" {
  set_time_limit(120s)
  tab = start_playing()
  go_around(tab)
  tab.press("r")
  wait(600ms)

  // These are where the four butterflies are, at 0.2 seconds apart.
  for (x, y) in [(475.0, 611.0), (637.0, 488.0), (793.0, 368.0)] { glance_at(tab, x, y) }
  expect stones(tab) == ["butterfly", "butterfly", "butterfly"]
  expect player.is_gray(player.color_at(tab, 500, 601))
  glance_at(tab, 721, 248)
  expect stones(tab).size == 3 and not player.is_gray(player.color_at(tab, 500, 601))
  wait(5500ms)
  expect stones(tab).size == 2
  wait(400ms)
  expect stones(tab) == []
}
