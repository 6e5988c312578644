// Whole visits, from the map to the card.
import test_tabs { BrowserTab, css, role, wait }
import ./player {
  cross, follow, glance_at, go_around, hold_for, is_he_at, open_game, open_gardens, open_map,
  records_of, small_window, start_walk, stones, tally, touch_screen, visit,
}
import ./rules/routes { across_lily_pond }
import ./rules/score { stones_text }
import ./saved_games { Best, save_records }

with test_tabs

fn results(tab: BrowserTab) -> List<Text> { tab.texts(css(".visit-card .result")) }

// The results that the card calls records.
fn records_named(tab: BrowserTab) -> List<Text> {
  tab.texts(css(".visit-card dl div:has(.badge) dt"))
}

// The results that have a rosette on the card.
fn rosettes_for(tab: BrowserTab) -> List<Text> {
  tab.texts(css(".visit-card dl div:has(.rosette) dt"))
}

test "three visits set the Lily Pond's records one by one, and save no walk" {
  set_time_limit(180s)
  tab = open_game(small_window)
  visit(tab, "The Lily Pond")
  cross(tab, across_lily_pond(123, 3))
  expect results(tab) == ["12.3 s", "3 stones", "Missed"]
    and records_named(tab) == ["Time", "Stones"]
  expect tab.count(css(".rosette")) == 0
  wait(2s)
  expect tab.texts(css(".visit-card button")) == ["Try again", "Next garden", "Map"]

  tab.click("Try again")
  cross(tab, across_lily_pond(150, 2, picks_flower: true))
  expect results(tab) == ["15.0 s", "2 stones", "Picked"]
  expect records_named(tab) == ["Stones", "Flower"]
  wait(2s)
  saved = tab.stored(:local, "basilisk-records")

  tab.click("Try again")
  cross(tab, across_lily_pond(123, 2))
  expect results(tab) == ["12.3 s", "2 stones", "Missed"] and records_named(tab) == []
  expect tab.stored(:local, "basilisk-records") == saved
  wait(2s)
  tab.click("Next garden")
  expect tab.texts(css("h1")) == ["A visit to The Butterfly Terrace"]

  tab.reload()
  expect tab.texts(css(".title-card button")) == ["Set off", "Map"] and tab.count(css(".best")) == 0
  open_map(tab)
  expect records_of(tab, 1) == ["12.3 s", "2 stones", "Picked"] and open_gardens(tab).size == 2
}

test "the card's rosettes are for this try, whatever the records are" {
  set_time_limit(120s)
  tab = open_game(small_window)
  save_records(tab, open: 2, bests: [(1, Best { tenths: 40, stones: 2, has_flower: true })])
  visit(tab, "The Lily Pond")
  cross(tab, across_lily_pond(55, 2, picks_flower: true))
  expect results(tab) == ["5.5 s", "2 stones", "Picked"] and records_named(tab) == []
  expect rosettes_for(tab) == ["Time", "Stones", "Flower"]
  expect tab.texts(css(".visit-card .par")) == ["par 5.5 s", "par 2 stones", "for the hostess"]
  wait(2s)

  tab.click("Try again")
  cross(tab, across_lily_pond(56, 2))
  expect results(tab) == ["5.6 s", "2 stones", "Missed"] and records_named(tab) == []
  expect rosettes_for(tab) == ["Stones"]
}

test "a try's time and stones run on through a statue and a tumble, until it's restarted" {
  set_time_limit(120s)
  tab = open_game(small_window)
  save_records(tab, open: 5)
  visit(tab, "The Urn Orchard")
  tab.press("r")
  wait(1100ms)
  expect tally(tab) == ["0 stones", "0.5 s"]
  glance_at(tab, 1010, 542)
  expect stones(tab) == ["himself"] and tally(tab)[0] == "1 stone"

  // The game runs fast from the frame after his glance, to the end of the one in which he wakes.
  wait(1900ms)
  expect stones(tab) == [] and tally(tab) == ["1 stone", "6.6 s"]
  hold_for(tab, "d", 1s)
  wait(500ms)
  expect is_he_at(tab, 150, 600) and tally(tab) == ["1 stone", "8.1 s"]

  tab.click("Pause")
  wait(1s)
  expect tally(tab) == ["1 stone", "8.1 s"]
  expect tab.texts(css("dialog button")) == ["Carry on", "Restart this garden", "Map"]
  tab.click("Restart this garden")
  wait(600ms)
  expect tally(tab) == ["0 stones", "0.0 s"]
  wait(100ms)
  expect tally(tab) == ["0 stones", "0.1 s"]
}

test "a walk waits in mid-spring through a visit, and goes on as though there had been none" {
  set_time_limit(180s)
  tab = start_walk(small_window)
  wait(500ms)
  glance_at(tab, 960, 573)
  wait(1100ms)
  tab.press("space")
  wait(300ms)
  tab.click("Pause")

  visit(tab, "The Lily Pond")
  cross(tab, across_lily_pond(50, 2, picks_flower: true))
  wait(2s)
  open_map(tab)
  tab.click("Back to the walk")
  wait(300ms)
  expect tab.is_visible("Catching his breath") and tally(tab) == ["0 flowers", "0:02 late"]
  expect is_he_at(tab, 190, 470) and tab.stored(:local, "basilisk") is none

  tab.click("Carry on")
  wait(100ms)
  expect is_he_at(tab, 190, 461)
  wait(4300ms)
  expect stones(tab) == ["snail"] and is_he_at(tab, 190, 590)
  wait(100ms)
  expect stones(tab) == []

  go_around(tab, gardens: 8)
  expect tab.has_text(css("h1"), "with 0 of 8 flowers") and tab.is_visible("On show: 1 snail.")
}

test "nothing that's pressed in the first moments dismisses the card" {
  set_time_limit(120s)
  tab = open_game(small_window)
  visit(tab, "The Lily Pond")
  follow(tab, across_lily_pond(50, 2))
  card = tab.bounding_box(role(:dialog))
  for _ in 0..2 {
    for box in tab.bounding_boxes(css(".visit-card button")) + [tab.bounding_box(css(".hint"))] {
      tab.finger_down(role(:dialog), box.x + 20.0 - card.x, box.y + 10.0 - card.y)
      tab.finger_up()
    }

    for key in ["space", "enter", "escape", "escape", "r"] { tab.press(key) }
    expect results(tab) == ["5.0 s", "2 stones", "Missed"]
    wait(1s)
  }

  tab.press("tab")
  tab.press("enter")
  expect tab.count(role(:dialog)) == 0 and tally(tab) == ["0 stones", "0.0 s"]
}

test "every garden's pars can be met with the keys and the pointer" {
  set_time_limit(180s)
  number = each(1..=8)
  garden = gardens.all[number - 1]
  tab = open_game(small_window)
  save_records(tab, open: 8)
  visit(tab, garden.name)
  cross(tab, routes.at_par(number))
  expect results(tab)[1] == stones_text(garden.par.stones)
  for prize in ["the time", "the stones"] {
    expect tab.is_visible(role(:img, "A rosette for {prize}"))
  }
}

test "a visit to the last garden ends at its card, however he hurries, and not at the party" {
  set_time_limit(120s)
  tab = open_game(small_window)

  // This is an earlier game's save, whose text would change if it were so much as saved again.
  save = `{"finished": {"garden": 7, "ticks": 62000, "self_portraits": 1}, "best_ticks": 62000}`
  tab.store(:local, "basilisk", save)
  visit(tab, "The Last Terrace")
  follow(tab, routes.at_par(8))
  for _ in 0..20 {
    tab.key_repeat("right")
    tab.press("space")
    wait(200ms)
  }

  expect tab.texts(css(".visit-card button")) == ["Try again", "Map"]
  expect tab.stored(:local, "basilisk") == save
  tab.key_up("right")
  tab.press("escape")
  tab.click("Back to the title")
  expect tab.is_visible("At his most punctual, he was 5:10 late.")
  tab.click("See his last picture")
  expect tab.is_visible("On show: a self-portrait.")
}

test "on a phone, a visit's card fits, and no tap at the arrow buttons ever dismisses it" {
  set_time_limit(120s)
  (width, height) = each((844, 390), (360, 640))
  tab = open_game(touch_screen(width, height))
  visit(tab, "The Lily Pond")
  arrows = tab.bounding_boxes(css(".touch-pad button"))
  cross(tab, routes.at_par(1))
  wait(2s)
  card = tab.bounding_box(css(".visit-card"))
  expect not tab.overflows_horizontally(css("html, .visit-card, .visit-card dl div"))
  for arrow in arrows {
    tab.finger_down(css(".visit-card"), arrow.x + 32.0 - card.x, arrow.y + 32.0 - card.y)
    tab.finger_up()
    expect tab.is_visible("Try again")
  }
}
