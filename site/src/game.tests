// Whole stretches of play, by the keys and the pointer alone.
import test_tabs { BrowserTab, css, role, wait }
import ./player { aim_at, color_at, glance_at, hold_for, is_gray, is_he_at, start_walk, stones }
import ./saved_games { Walk }

with test_tabs

fn spring_right(tab: BrowserTab, time: Duration) {
  tab.press("space")
  hold_for(tab, "d", time)
  wait(300ms)
}

test "he crosses the lily pond on two leaves, and picks the flower on his way" {
  set_time_limit(120s)
  tab = start_walk()
  hold_for(tab, "d", 700ms)
  wait(200ms)
  glance_at(tab, 505, 480)
  spring_right(tab, 600ms)
  wait(500ms)
  glance_at(tab, 735, 450)
  expect stones(tab) == ["leaf", "leaf"]
  spring_right(tab, 750ms)
  expect tab.texts(css(".flowers")) == ["1 flower"]
  spring_right(tab, 2s)
  expect tab.texts(css("h1")) == ["2 of 8 The Butterfly Terrace"] and stones(tab) == []
}

test "he crosses the lily pond as README.md says, by leaves that are level with his head" {
  set_time_limit(120s)
  tab = start_walk()
  hold_for(tab, "d", 700ms)
  wait(700ms)
  glance_at(tab, 505, 535)
  spring_right(tab, 600ms)
  wait(300ms)
  glance_at(tab, 735, 483)
  expect stones(tab) == ["leaf", "leaf"]
  spring_right(tab, 750ms)
  spring_right(tab, 2s)
  expect tab.texts(css("h1")) == ["2 of 8 The Butterfly Terrace"]
}

test "an urn turns him to stone just once, though the button is held throughout" {
  set_time_limit(120s)
  tab = start_walk(from: Walk { garden: 5 })
  aim_at(tab, 1010, 542)
  tab.pointer_down()
  hold_for(tab, "d", 1800ms)
  expect stones(tab) == ["himself"] and is_gray(color_at(tab, 152, 582))

  // His six seconds pass in two.
  wait(500ms)
  expect stones(tab) == [] and is_he_at(tab, 150, 600)
  expect tab.texts(role(:timer)) == ["0:06 late"]
}

test "a looking glass carries his gaze around a corner to a gnome" {
  tab = start_walk(from: Walk { garden: 7 })
  hold_for(tab, "d", 1200ms)
  glance_at(tab, 135, 186)
  expect stones(tab) == []
  aim_at(tab, 465, 165)
  tab.press("s")
  wait(100ms)
  expect stones(tab) == ["gnome"]
}

test "random clicks and keys never break the page" {
  set_time_limit(120s)
  start_walk().run_random_steps(30)
}
