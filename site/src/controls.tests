// How many stones a press makes. In the Lily Pond, a leaf falls through his view of the snail from
// 1.43 to 1.8 seconds in.
import test_tabs { wait }
import ./player { aim_at, glance_at, is_he_at, start_walk, stones, watch_snail_until }
import ./saved_games { Walk }

with test_tabs

test "a short click petrifies the snail, and not the leaf that falls into the gaze" {
  tab = watch_snail_until(1350ms)
  time = each(0ms, 200ms, 249ms)
  tab.pointer_down()
  wait(time)
  tab.pointer_up()
  wait(650ms - time)
  expect stones(tab) == ["snail"]
}

test "a tap of S or ↓ petrifies only the snail" {
  tab = watch_snail_until(1350ms)
  tab.press(each("s", "down"))
  wait(650ms)
  expect stones(tab) == ["snail"]
}

test "a short press spares him too, even one that began while the game ran fast" {
  set_time_limit(120s)
  tab = start_walk(from: Walk { garden: 5 })
  glance_at(tab, 1010, 542)
  wait(1700ms)
  expect stones(tab) == ["himself"]

  // An apple is here as he wakes.
  aim_at(tab, 520, 273)
  tab.key_down("s")
  wait(150ms)
  aim_at(tab, 1010, 542)
  wait(90ms)
  expect stones(tab) == ["apple"]
  wait(20ms)
  expect stones(tab) == ["apple", "himself"]
}

test "a press that's held sweeps, from a quarter of a second after it began" {
  (from, until) = each((500ms, 2s), (1350ms, 1650ms))
  tab = watch_snail_until(from)
  tab.pointer_down()
  wait(240ms)
  expect stones(tab) == ["snail"]
  wait(until - from - 240ms)
  expect stones(tab) == ["snail", "leaf"]
}

test "a second click counts afresh, however soon it comes" {
  tab = watch_snail_until(1350ms)
  gap = each(200ms, 50ms, 0ms)
  for pause in [gap, 650ms - gap] {
    tab.pointer_down()
    tab.pointer_up()
    wait(pause)
  }

  expect stones(tab) == ["snail", "leaf"]
}

// A browser sends no pointerup until every button is up, so the mouseup is all that's heard.
test "a short click doesn't sweep, though another of the mouse's buttons stays down" {
  tab = watch_snail_until(1350ms)
  tab.pointer_down()
  wait(50ms)
  tab.fire_event(player.garden, "mouseup")
  wait(600ms)
  expect stones(tab) == ["snail"]
}

test "a key that repeats while it's held is still one press" {
  tab = watch_snail_until(1350ms)
  tab.key_down("s")
  wait(150ms)
  tab.key_repeat("s")
  wait(50ms)
  tab.key_up("s")
  wait(450ms)
  expect stones(tab) == ["snail"]
}

test "a key that's pressed with Ctrl or Alt does nothing" {
  tab = watch_snail_until(500ms)
  for keys in ["ctrl+space", "ctrl+s", "alt+down", "ctrl+m"] { tab.press(keys) }
  wait(400ms)
  expect is_he_at(tab, 190, 590) and stones(tab) == []
  expect tab.is_visible("Turn the sound off")
  tab.press("s")
  wait(100ms)
  expect stones(tab) == ["snail"]
}
