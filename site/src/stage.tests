// What the blaze shows, frame by frame.
import test_tabs { wait }
import ./player { aim_at, color_at, start_walk, stones, watch_snail_until }
import ./saved_games { Walk }

with test_tabs

test "a short click blazes all the way to the snail in every frame, though a leaf comes between" {
  (frames_held, frames_seen) = each((0, 2), (4, 4))
  tab = watch_snail_until(1350ms)
  tab.pointer_down()
  for frame in 0..6 {
    if frame == frames_held { tab.pointer_up() }
    wait(50ms)

    // These are on the beam, on either side of the leaf.
    for (x, y) in [(300.0, 537.9), (900.0, 569.8)] {
      expect (color_at(tab, x, y).b == 255) == (frame < frames_seen)
    }
  }
}

test "a blaze that keeps to its stone still comes from his eye when he springs" {
  tab = watch_snail_until(1350ms)
  tab.pointer_down()
  wait(50ms)

  // He turns to a leaf, and rises by 58.
  aim_at(tab, 783, 345)
  tab.press("space")
  wait(100ms)
  expect stones(tab) == ["snail"] and color_at(tab, 300, 488.5).b == 255
}

test "the glance that caught him lingers in red, while the apples fall through it" {
  set_time_limit(120s)
  tab = start_walk(from: Walk { garden: 5 })

  // These are on the edge of the beam, before the first apple and at the urn's belly.
  spots = [300.0, 930.0]
  backdrop = spots.map(x => color_at(tab, x, 544.5))
  aim_at(tab, 1010, 542)
  tab.pointer_down()
  tab.pointer_up()
  for _ in 0..24 {
    wait(50ms)
    expect stones(tab) == ["himself"]
    for i, x in spots {
      color = color_at(tab, x, 544.5)
      expect color.r > backdrop[i].r and color.g < backdrop[i].g
    }
  }

  wait(50ms)
  expect spots.map(x => color_at(tab, x, 544.5)) == backdrop
  wait(750ms)
  expect stones(tab) == ["himself"]
  wait(50ms)
  expect stones(tab) == []
}
