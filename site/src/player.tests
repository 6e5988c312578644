// Steps and questions that the page tests share. Spots are given in a garden's units, and the first
// garden is number 1.
import test_tabs { BrowserTab, TestColor, css, open_blank_tab, role, wait }
import ./rules/routes { Route }
import ./saved_games { Walk, save_walks }

pub const garden = css("#garden")

// Tabs share their storage, unless their devices name different browsers.
pub data Device {
  width: Int = 1280,
  height: Int = 800,
  has_touch: Bool = false,
  pixel_ratio: F64 = 1.0,
  frame_rate: Int = 20,
  browser: Text = "tab",
}

// With a frame each tenth of a second, a whole crossing is quick to play.
pub const small_window = Device { width: 640, height: 480, frame_rate: 10 }

// It's as sharp as a real one, without which his bow tie is too small to find.
pub const phone = Device { width: 390, height: 664, has_touch: true, pixel_ratio: 2.0 }

pub fn touch_screen(width: Int, height: Int) -> Device { Device { width, height, has_touch: true } }

// A test begins either here, at the title card, or with `start_walk`.
pub fn open_game(device: Device = Device {}) -> BrowserTab {
  tab = open_blank_tab(browser: device.browser)
  if device.has_touch { tab.add_touch_screen() }
  tab.resize(device.width, device.height, pixel_ratio: device.pixel_ratio)
  tab.visit("/")
  tab.set_frame_rate(device.frame_rate)
  tab
}

// Sets off, or goes back to a saved walk, and plays its first tenth of a second.
pub fn start_walk(device: Device = Device {}, from: Walk? = none) -> BrowserTab {
  tab = open_game(device)
  if from is not none { save_walks(tab, unfinished: from) }
  button = if from is some(walk) { "Back to garden {walk.garden}" } else { "Set off" }
  if device.has_touch { tab.tap(button) } else { tab.click(button) }
  wait(100ms)
  tab
}

pub fn scale_of(tab: BrowserTab, canvas: Str) -> F64 { tab.bounding_box(canvas).width / 1280.0 }

pub fn color_at(tab: BrowserTab, x: F64, y: F64, canvas: Str = garden) -> TestColor {
  scale = scale_of(tab, canvas)
  tab.color_at(canvas, x * scale, y * scale)
}

pub fn aim_at(tab: BrowserTab, x: F64, y: F64) {
  scale = scale_of(tab, garden)
  tab.point_at(garden, x * scale, y * scale)
}

// Points at the Lily Pond's snail until the garden has been played for this long.
pub fn watch_snail_until(time: Duration) -> BrowserTab {
  tab = start_walk()
  aim_at(tab, 960, 573)
  wait(time - 100ms)
  tab
}

pub fn glance_at(tab: BrowserTab, x: F64, y: F64) {
  aim_at(tab, x, y)
  tab.pointer_down()
  tab.pointer_up()
  wait(200ms)
}

pub fn hold_for(tab: BrowserTab, key: Str, time: Duration) {
  tab.key_down(key)
  wait(time)
  tab.key_up(key)
}

pub fn go_around(tab: BrowserTab, gardens: Int = 1) {
  for _ in 0..gardens {
    tab.click("Pause")
    tab.click("Go around it, and lose a minute")
  }

  wait(600ms)
}

// Opens the map from whichever screen this is, by way of the pause menu if he's playing.
pub fn open_map(tab: BrowserTab) {
  if tab.count(role(:button, "Map")) == 0 { tab.click("Pause") }
  tab.click("Map")
}

// Chooses a garden on the map, and waits for its first frame.
pub fn visit(tab: BrowserTab, name: Str) {
  open_map(tab)
  tab.click(name)
  wait(100ms)
}

// Restarts the garden, and plays the route by the keys and the pointer until he has left, or for
// this many tenths of a second after its last act. A key that's down by then stays down.
pub fn follow(tab: BrowserTab, route: Route, patience: Int = 30) {
  title = tab.texts(css("h1"))
  tab.press("r")
  var now = 0, held: Str? = none
  for (time, act) in route {
    wait(100ms * (time - now))
    now = time
    match act {
      :go(stride) => {
        if held is some(key) { tab.key_up(key) }
        held = match stride {
          :left => "left"
          :still => none
          :right => "right"
        }

        if held is some(key) { tab.key_down(key) }
      }
      :spring => tab.press("space")
      :glance(x, y) => {
        aim_at(tab, x, y)
        tab.pointer_down()
        tab.pointer_up()
      }
    }
  }

  for _ in 0..patience {
    if tab.count(role(:dialog)) > 0 or tab.texts(css("h1")) != title { return }
    wait(100ms)
  }
}

// Follows the route, and lets go once he has left.
pub fn cross(tab: BrowserTab, route: Route) {
  follow(tab, route)
  tab.key_up("right")
}

pub fn open_gardens(tab: BrowserTab) -> List<Text> { tab.texts(css(".plot:not(.shut) h2")) }

// The time, stones and flower that the map shows for a garden.
pub fn records_of(tab: BrowserTab, number: Int) -> List<Text> {
  tab.texts(css(".plot:nth-child({number}) .record"))
}

pub fn stones(tab: BrowserTab) -> List<Text> { tab.texts(css(".stones .taken")) }

// The two figures in the status bar, such as his flowers and how late he is.
pub fn tally(tab: BrowserTab) -> List<Text> { tab.texts(css(".tally span")) }

pub fn is_gray(color: TestColor) -> Bool {
  (color.r - color.g).abs() < 10 and (color.g - color.b).abs() < 10 and 110 < color.r < 245
}

// Whether he's standing within a few units of this spot, going by the red of his bow tie.
pub fn is_he_at(tab: BrowserTab, x: F64, y: F64) -> Bool {
  [-15.0, -10.0, -5.0, 0.0, 5.0, 10.0, 15.0].any(offset => {
    color = color_at(tab, x + offset, y - 35.0)
    color.r > 180 and color.g < 90
  })
}

// The color of the ring around this spot, at each of these shares of the way around from its top.
pub fn ring_at(tab: BrowserTab, x: F64, y: F64, shares: [F64]) -> List<Text> {
  shares.map(share => {
    angle = (share * 360.0).to_radians()
    color = color_at(tab, x + 11.0 * angle.sin(), y - 11.0 * angle.cos())
    if color.r < 200 { "empty" } else if color.g < 140 { "red" } else { "gold" }
  })
}

// Whether what's drawn across this spot changes in the next tenth of a second.
pub fn moves_at(tab: BrowserTab, x: F64, y: F64) -> Bool {
  row = List.filled_by(20, i => x - 30.0 + 3.0 * F64(i))
  before = row.map(along => color_at(tab, along, y))
  wait(100ms)
  row.map(along => color_at(tab, along, y)) != before
}
