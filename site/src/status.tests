import test_tabs { BrowserTab, css, wait }
import ./layout { expect_to_fit }
import ./player {
  Device, color_at, glance_at, go_around, is_gray, small_window, start_walk, stones, touch_screen,
  visit,
}
import ./rules/gardens
import ./saved_games { Walk }

with test_tabs

test "the bar lists the three newest stones, until each wakes" {
  set_time_limit(120s)
  tab = start_walk()
  go_around(tab)
  tab.press("r")
  wait(600ms)

  // These are where the four butterflies are, at 0.2 seconds apart.
  for (x, y) in [(475.0, 611.0), (637.0, 488.0), (793.0, 368.0)] { glance_at(tab, x, y) }
  expect stones(tab) == ["butterfly", "butterfly", "butterfly"]
  expect is_gray(color_at(tab, 500, 601))
  glance_at(tab, 721, 248)
  expect stones(tab).size == 3 and not is_gray(color_at(tab, 500, 601))
  wait(5500ms)
  expect stones(tab).size == 2
  wait(400ms)
  expect stones(tab) == []
}

// Nothing in the bar is cut short, out of the window, or over anything else.
fn expect_bar_to_fit(tab: BrowserTab, width: Int, height: Int) {
  tab.resize(width, height)
  target = css(".status-bar h1, .stones li, .tally > *, #garden")
  expect_to_fit(tab, target, width, height)
  expect not tab.overflows_horizontally(css(".status-bar h1"))
  parts = tab.bounding_boxes(target)
  expect parts.size == 9
  for i, part in parts { expect not parts[..i].any(other => other.overlaps(part)) }

  // The garden has all of the window but its margins, and 100 or 120 pixels of its height.
  around = if width <= 900 or height <= 620 { 100 } else { 120 }
  expect parts[8].width >= F64(min(width - 16, (height - around) * 16 / 9))
}

// These sizes are on both sides of each change of style.
fn expect_bar_to_fit_in_every_style(tab: BrowserTab) {
  for width in [640, 680, 740, 741, 820, 900, 901, 960, 1280, 2560] {
    for height in [280, 360, 480, 620, 621, 720, 1440] {
      if height < width { expect_bar_to_fit(tab, width, height) }
    }
  }
}

// It has six flowers and is 100 minutes late, which makes for a long tally.
fn long_walk_to(garden: Int) -> Walk {
  Walk { garden, ticks: 1_200_000, flowers: [1, 2, 3, 4, 5, 6] }
}

test "on a sideways phone, the bar says where he is, and whether it's a visit" {
  set_time_limit(120s)
  (is_visit, start) = each((true, "A visit to"), (false, "7 of 8"))
  tab = start_walk(touch_screen(640, 280), from: long_walk_to(7))
  if is_visit { visit(tab, "The Looking-Glass Walk") }
  for (width, height) in [(640, 280), (640, 360), (667, 331), (780, 280), (844, 390)] {
    expect_bar_to_fit(tab, width, height)
    expect tab.texts(css("h1")) == ["{start} The Looking-Glass Walk"]
  }
}

test "the whole bar fits any sideways screen from 640 by 280 up, in every garden" {
  set_time_limit(180s)
  device = Device { ..small_window, has_touch: each(true, false) }
  for number in 1..=gardens.all.size {
    tab = start_walk(device, from: long_walk_to(number))
    for is_visit in [false, true] {
      if is_visit { visit(tab, gardens.all[number - 1].name) }
      for (width, height) in [(640, 280), (901, 621)] { expect_bar_to_fit(tab, width, height) }

      // The seventh has the longest name.
      if number == 7 { expect_bar_to_fit_in_every_style(tab) }
      tab.resize(device.width, device.height)
    }

    tab.close()
  }
}

test "the status bar fits any upright phone, at its very longest" {
  set_time_limit(120s)
  tab = start_walk(touch_screen(390, 800), from: Walk { garden: 7, ticks: 1_200_000 })
  for width in 320..=440 by 5 {
    tab.resize(width, 700)
    expect_to_fit(tab, "Pause", width, 700)
  }
}
