// How long a gnome stays stone, by the keys and the pointer alone.
import test_tabs { BrowserTab, css, wait }
import ./player {
  Device, color_at, follow, glance_at, hold_for, is_gray, moves_at, open_game, open_map, ring_at,
  start_walk, stones, tally, visit, watch_snail_until,
}
import ./rules/routes { Route }
import ./saved_games { Walk, save_records }

with test_tabs

const slow_desktop = Device { frame_rate: 10 }

// He crosses on one apple, and this returns at the glance that catches the gnome, 2.7 seconds
// later.
fn catch_orchard_gnome() -> BrowserTab {
  route: Route = [
    (6, :go(:right)), (9, :glance(520, 641)), (12, :spring), (23, :spring), (31, :go(:still)),
    (36, :glance(919, 161)),
  ]

  tab = open_game(slow_desktop)
  save_records(tab, open: 5)
  visit(tab, "The Urn Orchard")
  follow(tab, route, patience: 0)
  tab
}

// The orchard's gate has a red padlock once it has swung shut.
fn is_padlocked(tab: BrowserTab) -> Bool { color_at(tab, 1195, 560).g == 0x41 }

// Whether the orchard's gnome is awake here, going by the red of his hat.
fn is_pacing_at(tab: BrowserTab, x: F64) -> Bool { color_at(tab, x, 281).g == 0x41 }

// The ring of the orchard's gnome, just after its top, and just before and after its foot.
fn gnome_ring(tab: BrowserTab) -> List<Text> { ring_at(tab, 1179, 256, [0.05, 0.45, 0.55]) }

// How full each slot in the status bar is, in percent.
fn slots(tab: BrowserTab) -> List<F64> {
  inside = tab.bounding_boxes(css(".stones li"))[0].width - 2.0
  tab.bounding_boxes(css(".stones .taken div")).map(box => (box.width / inside * 100.0).round())
}

test "a gnome is stone for ten seconds, and then shuts the gate and paces on" {
  set_time_limit(120s)
  tab = catch_orchard_gnome()
  wait(3300ms)
  expect stones(tab) == ["apple", "gnome"]
  wait(100ms)
  expect stones(tab) == ["gnome"]
  wait(6500ms)
  expect stones(tab) == ["gnome"] and is_gray(color_at(tab, 1145, 281)) and not is_padlocked(tab)
  wait(200ms)
  expect stones(tab) == [] and is_pacing_at(tab, 1145)

  // He was on his way to the left.
  wait(900ms)
  expect is_padlocked(tab) and is_pacing_at(tab, 1114) and not is_pacing_at(tab, 1145)
}

test "he gets through the gate if he sets off seven seconds after the glance, but not nine" {
  set_time_limit(120s)
  (delay, expected) = each<(Duration, List<Text>)>((7s, ["2 stones"]), (9s, []))
  tab = catch_orchard_gnome()
  wait(delay)
  hold_for(tab, "right", 2500ms)
  expect tab.texts(css(".visit-card dl div:nth-child(2) .result")) == expected
}

test "a gnome's ring and slot run down evenly, and he gives the usual warning" {
  set_time_limit(120s)
  tab = catch_orchard_gnome()
  wait(100ms)
  expect slots(tab)[1] == 99.0 and ring_at(tab, 1179, 256, [0.5, 0.95]) == ["gold", "gold"]
  wait(4900ms)
  expect slots(tab) == [50.0] and gnome_ring(tab) == ["gold", "gold", "empty"]
  wait(3500ms)
  expect slots(tab) == [15.0] and gnome_ring(tab) == ["gold", "empty", "empty"]
  expect not moves_at(tab, 1145, 310)
  expect gnome_ring(tab)[0] == "gold"
  wait(100ms)
  expect gnome_ring(tab)[0] == "red"
  wait(300ms)
  expect gnome_ring(tab) == ["red", "empty", "empty"] and moves_at(tab, 1145, 310)
}

test "a second look at a gnome adds nothing" {
  set_time_limit(120s)
  tab = catch_orchard_gnome()
  wait(7s)
  glance_at(tab, 919, 161)
  wait(2700ms)
  expect stones(tab) == ["gnome"] and tally(tab)[0] == "2 stones"
  wait(200ms)
  expect stones(tab) == []
}

test "a restart wakes a gnome" {
  set_time_limit(120s)
  tab = catch_orchard_gnome()
  wait(8s)
  expect stones(tab) == ["gnome"]
  tab.press("r")
  wait(300ms)
  expect stones(tab) == [] and is_pacing_at(tab, 1112) and is_padlocked(tab)
}

test "a gnome's time stands still while the walk waits" {
  set_time_limit(120s)
  tab = start_walk(slow_desktop, from: Walk { garden: 4 })
  follow(tab, routes.at_par(4).filter(step => step.0 <= 33), patience: 0)
  wait(4s)
  visit(tab, "The Lily Pond")
  wait(3s)
  open_map(tab)
  tab.click("Back to the walk")
  tab.click("Carry on")
  wait(5900ms)
  expect stones(tab) == ["gnome"]
  wait(200ms)
  expect stones(tab) == []
}

test "a snail is still stone for six seconds" {
  set_time_limit(120s)
  tab = watch_snail_until(500ms)
  glance_at(tab, 960, 573)
  wait(5750ms)
  expect stones(tab) == ["snail"]
  wait(100ms)
  expect stones(tab) == []
}

test "while the gnome is awake, his own reflection still costs him six seconds" {
  set_time_limit(120s)
  tab = open_game(slow_desktop)
  save_records(tab, open: 5)
  visit(tab, "The Urn Orchard")
  wait(1s)
  expect tally(tab) == ["0 stones", "0.5 s"]
  glance_at(tab, 1010, 542)
  wait(1800ms)
  expect stones(tab) == ["himself"] and tally(tab) == ["1 stone", "6.3 s"]
  wait(100ms)
  expect stones(tab) == [] and tally(tab) == ["1 stone", "6.6 s"]
}

test "if he catches himself just after a gnome, he doesn't wake first" {
  set_time_limit(120s)
  tab = catch_orchard_gnome()
  wait(1s)
  glance_at(tab, 1010, 542)
  expect stones(tab) == ["apple", "gnome", "himself"]
  wait(2700ms)
  expect stones(tab) == ["gnome", "himself"] and tally(tab)[1] == "12.5 s"
  wait(200ms)
  expect stones(tab) == [] and tally(tab)[1] == "13.1 s"
}
