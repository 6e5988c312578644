import test_tabs { TestColor, css, in_row, role, wait }
import ./layout { expect_to_fit }
import ./player {
  color_at, cross, go_around, is_gray, is_he_at, open_game, open_gardens, open_map, records_of,
  small_window, start_walk, touch_screen, visit,
}
import ./rules/routes
import ./saved_games { Best, Walk, save_records, save_walks, snail_sculpture }

with test_tabs

test "with nothing saved, only the Lily Pond is open, and there are no records" {
  tab = open_game()
  open_map(tab)
  expect tab.texts(css(".map h2")) == gardens.all.map(garden => garden.name)
  expect open_gardens(tab) == ["The Lily Pond"] and tab.count(role(:img, "Shut")) == 7
  expect tab.texts(css(".record")) == List.filled(24, "–")
  expect tab.is_visible("0 of 24 rosettes") and tab.count(css(".rosette")) == 0
  expect tab.texts(css(".plot:nth-child(8) .par")) == ["par 8.0 s", "par 4 stones", "the flower"]
  expect tab.texts(css(".plot:nth-child(8) dt")) == ["Best time", "Fewest stones", "Flower"]
  tab.click("Back to the title")
  expect tab.is_visible("Set off")
}

test "going around two gardens opens the third, and the map leads back to the paused walk" {
  set_time_limit(120s)
  tab = start_walk()
  go_around(tab, gardens: 2)
  open_map(tab)
  expect open_gardens(tab) == ["The Lily Pond", "The Butterfly Terrace", "The Fountain Court"]
  expect tab.texts(css(".record")) == List.filled(24, "–")
  wait(2s)
  if each(true, false) { tab.click("Back to the walk") } else { tab.press("escape") }
  wait(200ms)
  expect tab.is_visible("Catching his breath") and tab.texts(role(:timer)) == ["2:00 late"]
  expect is_he_at(tab, 140, 600)
}

test "the party offers the map, which leads back to the picture" {
  set_time_limit(120s)
  tab = open_game()
  save_walks(tab, finished: Walk { garden: 8, self_portraits: 1 })
  tab.click("See his last picture")
  wait(2s)
  open_map(tab)
  expect open_gardens(tab).size == 8
  tab.click("Back to the party")
  expect tab.is_visible("On show: a self-portrait.")
}

test "after two visits, the map still leads back to the party, whose buttons wait again" {
  set_time_limit(120s)
  tab = open_game(small_window)
  save_walks(tab, finished: Walk { garden: 8, sculptures: [snail_sculpture] })
  tab.click("See his last picture")
  caption = tab.texts(css(".arrival div"))
  wait(2s)
  visit(tab, "The Lily Pond")
  cross(tab, routes.at_par(1))
  wait(2s)
  tab.click("Next garden")
  open_map(tab)
  expect tab.is_focused("The Butterfly Terrace")
  expect tab.texts(css(".map nav button")) == ["Back to the visit", "Back to the party"]

  tab.click("Back to the party")
  expect tab.texts(css(".arrival div")) == caption and tab.is_visible("On show: 1 snail.")
  expect is_gray(color_at(tab, 633, 391, canvas: css("#picture")))
  expect tab.is_enabled("Save the picture")
  wait(1900ms)
  expect tab.is_disabled("Map") and tab.is_disabled("Play again")
  wait(100ms)
  expect tab.is_enabled("Map") and tab.is_enabled("Play again")
}

test "each garden shows its own records, and its own picture" {
  tab = open_game()
  save_records(tab, open: 3, bests: [
    (1, Best { tenths: 123, stones: 3 }),
    (2, Best { tenths: 70, stones: 1, has_flower: true }),
  ])

  open_map(tab)
  expect records_of(tab, 1) == ["12.3 s", "3 stones", "–"]
  expect records_of(tab, 2) == ["7.0 s", "1 stone", "Picked"]
  expect records_of(tab, 3) == ["–", "–", "–"]
  expect tab.is_visible("2 of 24 rosettes") and tab.count(css(".rosette")) == 2
  for prize in ["the stones", "the flower"] {
    expect tab.is_visible(in_row("The Butterfly Terrace", role(:img, "A rosette for {prize}")))
  }

  // The first has a pond where the second has brambles.
  colors = [1, 2].map(number => {
    color_at(tab, 640, 665, canvas: css(".plot:nth-child({number}) canvas"))
  })

  expect colors.map(color => color.b > 150) == [true, false]
}

test "the arrow keys go along the open gardens, and Enter visits one" {
  set_time_limit(120s)
  tab = open_game()
  save_records(tab, open: 3)
  tab.press_in("Map", "enter")
  expect tab.is_focused("The Lily Pond") and tab.is_disabled("The Gnome's Grotto")
  for key in ["right", "down", "right"] { tab.press(key) }
  expect tab.is_focused("The Fountain Court")
  tab.press("left")
  tab.press("enter")
  expect tab.texts(css("h1")) == ["A visit to The Butterfly Terrace"]
}

test "the focus begins on the garden that he's in, and Space visits the one that has it" {
  set_time_limit(120s)
  tab = start_walk()
  go_around(tab, gardens: 2)
  open_map(tab)
  expect tab.is_focused("The Fountain Court")
  tab.press("right")
  expect tab.is_focused("The Fountain Court")
  tab.press("up")
  expect tab.is_focused("The Butterfly Terrace")
  tab.press("space")
  expect tab.texts(css("h1")) == ["A visit to The Butterfly Terrace"]
}

test "an Enter that's held goes no further than the map, or than the pause menu on the way back" {
  set_time_limit(120s)
  tab = start_walk()
  tab.click("Pause")
  for (button, next) in [("Map", "Back to the walk"), ("Back to the walk", "Carry on")] {
    tab.focus(button)
    tab.key_down("enter")
    tab.key_repeat("enter")
    tab.key_up("enter")
    expect tab.is_visible(next)
  }
}

test "the map leads back to a paused visit, or out of it" {
  set_time_limit(120s)
  tab = open_game(small_window)
  visit(tab, "The Lily Pond")
  wait(1s)
  time = tab.texts(role(:timer))
  open_map(tab)
  if each(true, false) { tab.click("Back to the visit") } else { tab.press("escape") }
  wait(500ms)
  expect tab.is_visible("Carry on") and tab.texts(role(:timer)) == time and time != ["0.0 s"]
  open_map(tab)
  tab.click("Back to the title")
  open_map(tab)
  expect tab.texts(css(".map nav button")) == ["Back to the title"]
}

fn is_gravel(color: TestColor) -> Bool { color.r > 200 and color.r > color.g > color.b }

test "the path runs under every garden to the party, however the window is resized" {
  set_time_limit(120s)
  tab = open_game()
  open_map(tab)
  for (width, height) in [(1280, 800), (360, 640), (844, 390), (1024, 1366)] {
    tab.resize(width, height)
    wait(100ms)
    estate = tab.bounding_box(css(".estate"))
    for plot in tab.bounding_boxes(css(".plot")) {
      (x, y) = (plot.x + plot.width / 2.0 - estate.x, plot.y + plot.height / 2.0 - estate.y)
      expect is_gravel(tab.color_at(css(".estate"), x, y))
      expect not is_gravel(tab.color_at(css(".estate"), x, y - 60.0))
      expect plot.height < plot.width
    }
  }
}

test "the map fits a phone at its very fullest, and a finger chooses a garden by its picture" {
  set_time_limit(120s)
  (width, height) = each((360, 640), (844, 390))
  tab = open_game(touch_screen(width, height))
  fullest = Best { tenths: 9999, stones: 99, has_flower: true }
  save_records(tab, open: 7, bests: List.filled_by(8, i => (i + 1, fullest)))
  tab.tap("Map")
  tab.tap("The Lily Pond")
  tab.tap("Pause")
  tab.tap("Map")
  expect_to_fit(tab, css(".map nav button"), width, height)
  expect not tab.overflows_horizontally(css(".plot dl div, .plot h2"))

  for (number, heading) in [(8, "The Way to the Party"), (7, "A visit to The Looking-Glass Walk")] {
    tab.finger_down(css(".plot:nth-child({number})"), 60, 60)
    tab.finger_up()
    expect tab.texts(css("h1")) == [heading]
  }
}
