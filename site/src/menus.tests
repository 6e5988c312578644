import test_tabs { css, role, wait }
import ./commands
import ./layout { buttons_in_view }
import ./player {
  Device, glance_at, go_around, hold_for, is_he_at, open_game, small_window, start_walk, stones,
  tally, touch_screen, visit,
}

with test_tabs

test "the clock stands still while the game is paused" {
  tab = start_walk()
  wait(1500ms)
  tab.press("escape")
  wait(2s)
  expect tab.is_visible("Catching his breath") and tab.texts(role(:timer)) == ["0:01 late"]
  tab.press("escape")
  wait(1s)
  expect not tab.is_visible("Catching his breath") and tab.texts(role(:timer)) == ["0:02 late"]
}

test "leaving the tab pauses the game, and lets go of a key that was held" {
  tab = start_walk()
  tab.key_down("d")
  tab.hide()
  tab.show()
  tab.click("Carry on")
  wait(500ms)
  expect is_he_at(tab, 190, 590)
}

test "Space springs, and doesn't press the Pause button that has the focus" {
  tab = start_walk()
  tab.click("Pause")
  tab.click("Carry on")
  tab.press("space")
  wait(400ms)
  expect is_he_at(tab, 190, 461)
}

test "R puts him back at the start" {
  tab = start_walk()
  hold_for(tab, "d", 500ms)
  tab.press("r")
  wait(100ms)
  expect is_he_at(tab, 190, 590)
}

test "going around a garden leads to the next, a minute later" {
  tab = start_walk()
  go_around(tab)
  expect tab.texts(css("h1")) == ["2 of 8 The Butterfly Terrace"]
  expect tab.has_text(css(".hint"), "Build a staircase.")
  expect tab.texts(role(:timer)) == ["1:00 late"]
  expect is_he_at(tab, 150, 620)
}

test "the game stays paused while Esc is held" {
  tab = start_walk()
  tab.key_down("escape")
  tab.key_repeat("escape")
  tab.key_up("escape")
  expect tab.is_visible("Catching his breath")
}

test "a command's key acts once however long it's held, in play or in the pause menu" {
  set_time_limit(120s)
  key = commands.all[each(0..commands.all.size)].keys
  tab = start_walk()
  if each(false, true) { tab.click("Pause") }
  tab.key_down(key)

  // A second restart would wake this stone.
  wait(600ms)
  if not tab.is_visible("Catching his breath") { glance_at(tab, 960, 573) }
  before = tab.screen()
  for _ in 0..3 {
    tab.key_repeat(key)
    expect tab.screen() == before
  }
}

test "letting go of a Space that was held from before doesn't end a pause, and a new press does" {
  tab = start_walk()
  tab.key_down("space")
  tab.click("Pause")
  for _ in 0..5 { tab.key_repeat("space") }
  tab.key_up("space")
  wait(3s)
  expect tab.is_visible("Catching his breath") and tab.texts(role(:timer)) == ["0:00 late"]
  tab.press("space")
  wait(1s)
  expect not tab.is_visible("Catching his breath") and tab.texts(role(:timer)) == ["0:01 late"]
}

test "no key that's down when the pause menu opens does anything there" {
  set_time_limit(180s)
  key = each("space", "enter", "escape", "tab", "down", "end", "r", "m", "d")
  tab = start_walk()

  // The menu is taller than this, so a key could scroll it.
  tab.resize(640, 480)
  for repeats in [0, 3] {
    tab.key_down(key)
    if not tab.is_visible("Catching his breath") { tab.click("Pause") }
    (screen, place) = (tab.screen(), tab.bounding_box("Carry on"))
    for _ in 0..repeats { tab.key_repeat(key) }
    tab.key_up(key)
    wait(1s)
    expect tab.screen() == screen and tab.is_focused("Carry on")
    expect tab.bounding_box("Carry on") == place
    tab.click("Carry on")
    wait(600ms)
  }
}

test "no key that's held from before a pause ends it by way of the map" {
  set_time_limit(120s)
  key = each("space", "enter", "escape")
  tab = start_walk()
  tab.key_down(key)
  if not tab.is_visible("Catching his breath") { tab.click("Pause") }
  tab.click("Map")
  tab.key_repeat(key)
  goes_back = each(false, true)
  if goes_back {
    tab.click("Back to the walk")
    tab.key_repeat(key)
  }

  tab.key_up(key)
  expect tab.is_visible(if goes_back { "Carry on" } else { "Back to the walk" })
}

test "no click or touch that's begun when the pause menu opens ends the pause" {
  set_time_limit(180s)
  (is_finger, spot) = (each(true, false), each("Carry on", "#garden", ".hint", "html"))
  tab = start_walk(touch_screen(844, 390))
  tab.click("Pause")
  box = tab.bounding_box(if spot == "Carry on" { spot } else { css(spot) })
  tab.click("Carry on")
  wait(1s)
  (x, y) = (box.x + 12.0, box.y + 12.0)
  if is_finger {
    tab.finger_down(css("html"), x, y)
  } else {
    tab.point_at(css("html"), x, y)
    tab.pointer_down()
  }

  tab.press("escape")
  if is_finger { tab.finger_up() } else { tab.pointer_up() }
  wait(1s)
  expect tab.is_visible("Catching his breath")
  if is_finger { tab.tap("Carry on") } else { tab.click("Carry on") }
  expect not tab.is_visible("Catching his breath")
}

test "once a pause is over, a finger can tap the status bar's buttons again" {
  tab = open_game(touch_screen(390, 664))
  for button in ["Set off", "Pause", "Carry on", "Turn the sound off", "Pause"] { tab.tap(button) }
  expect tab.is_visible("Turn the sound on") and tab.is_visible("Catching his breath")
}

test "M turns the sound off in the pause menu, once however long it's held, and he's no later" {
  tab = start_walk()
  tab.click("Pause")
  tab.key_down("m")
  for _ in 0..5 { tab.key_repeat("m") }
  tab.key_up("m")
  wait(2s)
  expect tab.is_visible("Catching his breath") and tab.texts(role(:timer)) == ["0:00 late"]
  expect tab.is_visible("Turn the sound on")
  tab.reload()
  tab.click("Set off")
  expect tab.is_visible("Turn the sound on")
}

test "R in the pause menu restarts a visit" {
  set_time_limit(120s)
  tab = open_game(small_window)
  visit(tab, "The Lily Pond")
  tab.press("r")
  wait(5s)
  glance_at(tab, 1038, 573)
  tab.click("Pause")
  expect stones(tab) == ["snail"]
  tab.press("r")
  expect not tab.is_visible("Catching his breath") and stones(tab) == []
  expect tally(tab) == ["0 stones", "0.0 s"]
}

table button_for(command: commands.Command) -> Str {
  :pause   => "Carry on"
  :restart => "Restart this garden"
  :mute    => "Turn the sound off"
}

test "each key that the pause menu lists does just what its button does, wherever the focus is" {
  set_time_limit(180s)
  command = commands.all[each(0..commands.all.size)]
  leaves_buttons = each(false, true)
  var screens = List<Text>()
  for uses_key in [false, true] {
    tab = start_walk(Device { frame_rate: 10, browser: "{uses_key}" })
    wait(1100ms)
    glance_at(tab, 960, 573)
    expect stones(tab) == ["snail"]

    // The sound's button is behind the menu.
    if not uses_key and command.id == :mute { tab.click(button_for(command.id)) }
    tab.click("Pause")
    if uses_key {
      if leaves_buttons { tab.click(css("dialog h2")) }
      tab.press(command.keys)
    } else if command.id != :mute {
      tab.click(button_for(command.id))
    }

    wait(1s)
    screens.push(tab.screen())
    tab.close()
  }

  expect screens[0] == screens[1]
}

test "the whole of the pause menu is in view on a phone that's held either way" {
  (width, height) = each((844, 390), (360, 640))
  tab = start_walk(touch_screen(width, height))
  tab.tap("Pause")
  expect buttons_in_view(tab) == 4
}
