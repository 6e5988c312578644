import test_tabs { BrowserTab, css, role, wait }
import ./layout { buttons_in_view, expect_to_fit, expect_to_fit_across }
import ./player { Device, cross, go_around, open_game, small_window, touch_screen, visit }
import ./rules/routes
import ./saved_games { Walk, save_records, save_walks }

with test_tabs

const notice = role(:alert)

// The notice takes a line or two, and is over none of these.
fn expect_clear_of(tab: BrowserTab, others: Str) {
  box = tab.bounding_box(notice)
  expect box.height < 50.0 and not tab.overflows_horizontally(notice)
  expect not tab.bounding_boxes(others).any(other => other.overlaps(box))
}

fn walk_without_storage(tab: BrowserTab) {
  tab.set_storage_full(true)
  tab.click("Set off")
  go_around(tab)
}

test "on an upright phone, the notice that the game can't be saved leaves the arrows clear" {
  (width, height) = each((390, 844), (360, 640))
  tab = open_game(touch_screen(width, height))
  walk_without_storage(tab)
  expect_to_fit(tab, notice, width, height)
  expect_clear_of(tab, css(".touch-pad button, #garden"))
  for arrow in ["Slither left", "Slither right", "Spring"] { tab.tap(arrow) }
}

test "the notice leaves all of the pause menu's buttons clear, and the card's" {
  set_time_limit(120s)
  (width, height, has_touch) = each((1280, 720, false), (844, 390, false), (844, 390, true))
  tab = open_game(Device { width, height, has_touch, frame_rate: 10 })
  walk_without_storage(tab)
  tab.click("Pause")
  expect_to_fit(tab, notice, width, height)
  expect_clear_of(tab, css("dialog .stack button"))
  expect buttons_in_view(tab) == 4
  visit(tab, "The Lily Pond")
  cross(tab, routes.at_par(1))
  wait(2s)
  expect_to_fit(tab, notice, width, height)
  expect_clear_of(tab, css("dialog .stack button"))
  expect buttons_in_view(tab) == 3
  tab.click("Try again")
}

const windows = [
  (320, 568), (360, 640), (390, 844), (568, 320), (640, 280), (640, 360), (667, 331), (844, 390),
  (820, 1180), (1024, 700), (1280, 720), (1920, 1080),
]

fn expect_clear_in_every_window(tab: BrowserTab, others: Str) {
  for (width, height) in windows {
    tab.resize(width, height)
    expect_to_fit_across(tab, notice, width)
    expect_clear_of(tab, others)
  }
}

test "on every screen and in any window, the notice shows and covers no button" {
  set_time_limit(180s)
  tab = open_game(Device { ..small_window, has_touch: each(true, false) })
  save_walks(tab, unfinished: Walk { garden: 7 })
  tab.set_storage_full(true)
  tab.click("Back to garden 7")
  go_around(tab)
  expect_clear_in_every_window(tab, css("main button, #garden"))
  tab.click("Pause")
  expect_clear_in_every_window(tab, css("dialog button"))
  tab.click("Go around it, and lose a minute")
  wait(6s)
  expect_clear_in_every_window(tab, css("main button, #picture"))
  tab.click("Map")
  expect_clear_in_every_window(tab, css("main button, .plot"))
  tab.resize(640, 480)
  tab.click("The Lily Pond")
  wait(100ms)
  cross(tab, routes.at_par(1))
  expect_clear_in_every_window(tab, css("dialog button"))
}

test "the title card has the notice too, clear of its buttons" {
  tab = open_game(touch_screen(390, 844))
  tab.set_storage_full(true)

  // The records that this earns can't be saved.
  save_walks(tab, unfinished: Walk { garden: 7 }, best_ticks: 62_000)
  expect_clear_in_every_window(tab, css("main button"))
}

test "whatever can't be saved, the notice shows in play, and the garden and its hint keep their room" {
  set_time_limit(120s)
  tab = open_game(touch_screen(390, 844))

  // The grotto has the longest hint. It's open already, so going around saves only the walk.
  save_records(tab, open: 8)
  is_walk = each(true, false)
  number = if is_walk { 3 } else { 4 }
  save_walks(tab, unfinished: Walk { garden: number })
  tab.click("Back to garden {number}")
  var widths = List<F64>()
  for (width, height) in windows {
    tab.resize(width, height)
    widths.push(tab.bounding_box(player.garden).width)
  }

  expect tab.count(notice) == 0
  tab.set_storage_full(true)
  if is_walk { go_around(tab) } else { tab.press("m") }
  for i, (width, height) in windows {
    tab.resize(width, height)
    expect_to_fit(tab, notice, width, height)
    expect_clear_of(tab, css("main button, #garden, .hint"))
    expect tab.bounding_box(player.garden).width == widths[i]
    expect_to_fit(tab, css(".hint"), width, height)
  }
}

test "the notice reads as a sentence, and stays until what it's about has been saved" {
  set_time_limit(120s)
  tab = open_game(small_window)
  walk_without_storage(tab)
  wait(10s)
  expect tab.texts(notice) == ["The game couldn't be saved on this device."]
  tab.set_storage_full(false)
  go_around(tab)
  expect tab.count(notice) == 0
}
