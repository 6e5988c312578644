import test_tabs { css, wait }
import ./layout { expect_to_fit }
import ./player {
  aim_at, color_at, glance_at, go_around, hold_for, is_gray, is_he_at, start_walk, touch_screen,
}
import ./saved_games { Walk }

with test_tabs

test "the first garden has a blue sky" {
  sky = color_at(start_walk(), 1100, 20)
  expect sky.b > sky.g > sky.r
}

test "the first garden has a pond between two banks of earth" {
  tab = start_walk()
  colors = [300.0, 640.0, 1000.0].map(x => color_at(tab, x, 660))
  expect colors.map(color => color.b > color.r) == [false, true, false]
}

test "the basilisk waits on the first bank, and runs by either set of keys" {
  tab = start_walk()
  expect is_he_at(tab, 190, 590)
  hold_for(tab, "d", 500ms)
  wait(200ms)
  expect is_he_at(tab, 320, 590) and not is_he_at(tab, 190, 590)
  hold_for(tab, "left", 500ms)
  wait(200ms)
  expect is_he_at(tab, 190, 590)
}

test "a tap of Space between two frames still makes him spring" {
  tab = start_walk()
  tab.press("space")
  wait(400ms)
  expect is_he_at(tab, 190, 461)
}

test "W and ↑ make him spring too" {
  tab = start_walk()
  tab.press(each("w", "up"))
  wait(400ms)
  expect is_he_at(tab, 190, 461)
}

test "if both directions are held, the later one wins until it's let go" {
  tab = start_walk()
  tab.key_down("d")
  wait(500ms)
  tab.key_down("a")
  wait(500ms)
  expect is_he_at(tab, 229, 590)
  tab.key_up("a")
  wait(500ms)
  tab.key_up("d")
  wait(500ms)
  expect is_he_at(tab, 320, 590)
}

test "a click turns the snail gray, and pointing at it doesn't" {
  tab = start_walk()
  wait(1s)
  aim_at(tab, 960, 573)
  wait(200ms)
  expect not is_gray(color_at(tab, 960, 573))
  glance_at(tab, 960, 573)
  expect is_gray(color_at(tab, 960, 573))
}

test "the gaze is drawn bouncing off the pond for as long as the button is held" {
  tab = start_walk()

  // It drops 98 on its way to the water, so it has risen 49 when it has gone half as far again.
  aim_at(tab, 640, 630)
  wait(600ms)
  tab.pointer_down()
  wait(300ms)
  expect color_at(tab, 865, 581).r == 255
  tab.pointer_up()
  wait(100ms)
  expect color_at(tab, 865, 581).r < 255
}

test "the dotted line turns red when it would come back to him" {
  tab = start_walk(from: Walk { garden: 5 })
  (y, is_dangerous) = each((542.0, true), (500.0, false))
  aim_at(tab, 1010, y)
  wait(100ms)
  along = List.filled_by(7, i => 230.0 + 2.0 * F64(i))
  has_red = along.any(x => color_at(tab, x, 542.0 + (y - 542.0) * (x - 150.0) / 860.0).g < 80)
  expect has_red == is_dangerous
}

test "a gate has a red padlock only where a gnome is awake" {
  (number, ground, is_locked) = each((3, 600.0, false), (4, 430.0, true))
  tab = start_walk(from: Walk { garden: number })
  wait(300ms)
  expect (color_at(tab, 1195, ground - 40.0).g == 0x41) == is_locked
}

test "the garden and its hint fit a phone that's held either way" {
  (width, height) = each((390, 800), (844, 390), (360, 640))
  tab = start_walk(touch_screen(width, height))
  expect_to_fit(tab, css(".hint"), width, height)
}

test "the grotto's hint tells of the gnome's ten seconds, and fits a phone too" {
  set_time_limit(120s)
  (width, height) = each((390, 800), (844, 390), (360, 640))
  tab = start_walk(touch_screen(width, height))
  go_around(tab, gardens: 3)
  expect tab.has_text(css(".hint"), "to make him stone for ten seconds.")
  expect_to_fit(tab, css(".hint"), width, height)
}
