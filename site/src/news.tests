// Records that are set on a walk.
import test_tabs { css, role, wait }
import ./player { cross, follow, open_map, records_of, small_window, start_walk, stones, visit }
import ./rules/routes { across_lily_pond }
import ./saved_games { Best, Walk, save_records }

with test_tabs

const news = css(".news")

test "a restarted garden's record is of its last try, and is announced while he plays on" {
  set_time_limit(180s)
  tab = start_walk(small_window)

  // This stops short of the last dash to the gate.
  dawdle = across_lily_pond(200, 5)
  follow(tab, dawdle[..dawdle.size - 1].list(), patience: 140)
  expect tab.texts(role(:timer)) == ["0:20 late"] and stones(tab) == []

  cross(tab, across_lily_pond(110, 2))
  expect tab.texts(news) == ["New records for The Lily Pond: 11.0 s, 2 stones"]
  expect tab.texts(css("h1")) == ["2 of 8 The Butterfly Terrace"]
  expect tab.texts(role(:timer)) == ["0:31 late"]
  garden = tab.bounding_box(player.garden)
  expect not tab.bounding_box(news).overlaps(garden)

  wait(4s)
  expect not tab.is_visible(news) and tab.has_text(css(".hint"), "Build a staircase.")
  expect tab.texts(role(:timer)) == ["0:35 late"] and tab.bounding_box(player.garden) == garden
  open_map(tab)
  expect records_of(tab, 1) == ["11.0 s", "2 stones", "–"]
}

test "a crossing that beats nothing isn't announced" {
  set_time_limit(120s)
  tab = start_walk(small_window)
  save_records(tab, bests: [(1, Best { tenths: 50, stones: 2 })])
  cross(tab, across_lily_pond(50, 2))
  expect tab.texts(css("h1")) == ["2 of 8 The Butterfly Terrace"] and not tab.is_visible(news)
}

test "a visit shows its own hint, and not the news of the walk's record" {
  set_time_limit(120s)
  tab = start_walk(small_window)
  cross(tab, across_lily_pond(50, 2))
  expect tab.texts(news) == ["New records for The Lily Pond: 5.0 s, 2 stones"]
  visit(tab, "The Lily Pond")
  expect tab.has_text(css(".hint"), "Point at a falling leaf") and tab.count(news) == 0

  // The news hadn't just run out.
  open_map(tab)
  tab.click("Back to the walk")
  expect tab.count(news) == 1
}

test "a record in the last garden is announced at the party" {
  set_time_limit(120s)
  tab = start_walk(small_window, from: Walk { garden: 8 })
  save_records(tab, open: 8, bests: [(8, Best { tenths: 1, has_flower: true })])
  cross(tab, routes.at_par(8))
  expect tab.has_text(css("h1"), "He made it")
  expect tab.is_visible("A new record for The Last Terrace: 4 stones")
}
