import test_tabs { wait }
import ../player { aim_at, glance_at, moves_at, ring_at, stones, watch_snail_until }

with test_tabs

test "a stone snail trembles, and its ring is red, for its last 1.3 seconds" {
  set_time_limit(120s)
  tab = watch_snail_until(500ms)
  glance_at(tab, 960, 573)

  // He looks away, since the dotted line is never still.
  aim_at(tab, 0, 400)
  wait(4350ms)
  expect not moves_at(tab, 961, 573) and ring_at(tab, 1000, 550, [0.1, 0.3]) == ["gold", "empty"]
  wait(100ms)
  expect ring_at(tab, 1000, 550, [0.1, 0.3]) == ["red", "empty"] and moves_at(tab, 961, 573)
  expect stones(tab) == ["snail"]
}
