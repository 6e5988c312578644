import test_tabs { BrowserTab, css, open_blank_tab, role, wait }
import ./player {
  cross, follow, go_around, open_game, open_gardens, open_map, records_of, small_window, start_walk,
  tally, visit,
}
import ./rules/routes { across_lily_pond }
import ./saved_games { Best, Sculpture, Walk, save_records, save_walks }

with test_tabs

test "a reload offers the garden that he had reached, with the clock where it was" {
  tab = start_walk()
  go_around(tab, gardens: 2)
  tab.reload()
  tab.click("Back to garden 3")
  expect tab.texts(css("h1")) == ["3 of 8 The Fountain Court"]
  expect tab.texts(role(:timer)) == ["2:00 late"]
  tab.reload()
  tab.click("Start afresh")
  expect tab.texts(css("h1")) == ["1 of 8 The Lily Pond"]
}

test "a new walk replaces the saved one when he goes around a garden, and not when he restarts" {
  set_time_limit(120s)
  tab = open_game(small_window)
  save_walks(tab, unfinished: Walk { garden: 7 })
  tab.click("Start afresh")
  tab.press("r")
  wait(600ms)
  tab.reload()
  expect tab.is_visible("Back to garden 7")
  tab.click("Start afresh")
  go_around(tab)
  tab.reload()
  expect tab.is_visible("Back to garden 2")
  open_map(tab)
  expect open_gardens(tab).size == 7
}

test "arriving forgets the walk, and keeps the better of two times" {
  (earlier, best) = each((6000, "0:30"), (18_000, "1:00"))
  tab = open_game()
  save_walks(tab, unfinished: Walk { garden: 8 }, best_ticks: earlier)
  tab.click("Back to garden 8")
  go_around(tab)
  tab.reload()
  expect tab.is_visible("Set off") and tab.is_visible("At his most punctual, he was {best} late.")
}

test "a saved walk brings its sculptures and flowers to the party" {
  sculptures = [2, 99].map(id => Sculpture { garden: 4, id })
  tab = start_walk(from: Walk {
    garden: 8,
    flowers: [1, 5],
    self_portraits: 2,
    tumbles: 3,
    sculptures,
  })

  expect tab.texts(css(".flowers")) == ["2 flowers"]
  go_around(tab)
  expect tab.texts(css("h1")) == ["He made it, 1:00 late, with 2 of 8 flowers and 3 tumbles."]
  expect tab.is_visible("On show: 1 gnome, a self-portrait.")
}

test "a saved walk in a garden that doesn't exist is ignored" {
  tab = open_game()
  save_walks(tab, unfinished: Walk { garden: 9 })
  tab.reload()
  expect tab.is_visible("Set off")
}

test "he arrives and can play again, though the browser can't save" {
  tab = start_walk(from: Walk { garden: 8 })
  tab.set_storage_full(true)
  go_around(tab)
  expect tab.is_visible("On show: nothing at all.") and tab.is_visible("Play again")
}

fn stored_records(tab: BrowserTab) -> Records {
  json.decode<Records>(tab.stored(:local, "basilisk-records") else return Records())
}

fn stored_best(tab: BrowserTab, garden: Int) -> Best {
  best = stored_records(tab).best(garden - 1)
  Best { tenths: best.tenths, stones: best.stones, has_flower: best.has_flower }
}

// How many gardens are open, and which have their flowers.
fn earned(tab: BrowserTab) -> (Int, List<Int>) {
  flowers = [1, 2, 3, 4, 5, 6, 7, 8].filter(number => stored_best(tab, number).has_flower)
  (stored_records(tab).furthest + 1, flowers)
}

test "going around opens gardens, and sets no record" {
  tab = start_walk()
  go_around(tab, gardens: 2)
  expect earned(tab) == (3, []) and stored_best(tab, 1) == Best {}
}

// The saves from before the map are written out as they were, with their gardens counted from 0.
test "an earlier save opens the gardens that it reached, earns its flowers, and is left as it is" {
  (save, open, flowers) = each<(Str, Int, List<Int>)>(
    (`{"unfinished": {"garden": 4, "flowers": [0, 2]}}`, 5, [1, 3]),
    (`{"unfinished": {"garden": 1, "flowers": [0]}, "finished": {"flowers": [5]}}`, 8, [1, 6]),
    (`{"best_ticks": 62000}`, 8, []),
  )

  tab = open_blank_tab()
  tab.store(:local, "basilisk", save)
  tab.visit("/")
  expect earned(tab) == (open, flowers) and tab.stored(:local, "basilisk") == save
}

test "an earlier save keeps its walk, its picture and its best time" {
  save = `{"unfinished": {"garden": 6, "ticks": 24000, "flowers": [0, 4]}, "best_ticks": 62000, `
    + `"finished": {"garden": 7, "ticks": 70000, "flowers": [2], "self_portraits": 2, `
    + `"tumbles": 3, "sculptures": [{"garden": 3, "id": 2, "age": 5}]}}`

  tab = open_game()
  tab.store(:local, "basilisk", save)
  expect tab.is_visible("At his most punctual, he was 5:10 late.")
  tab.click("See his last picture")
  expect tab.texts(css("h1")) == ["He made it, 5:50 late, with 1 of 8 flowers and 3 tumbles."]
  expect tab.is_visible("On show: 1 gnome, a self-portrait.")
  tab.click("Back to garden 7")
  expect tally(tab) == ["2 flowers", "2:00 late"]
}

test "what an earlier save earned outlasts it, even if the page never heard of that save" {
  tab = start_walk()
  save = `{"unfinished": {"garden": 4, "flowers": [2]}}`
  tab.store(:local, "basilisk", save, is_heard: each(true, false))
  go_around(tab)
  tab.reload()
  expect tab.is_visible("Back to garden 2") and earned(tab) == (5, [3])
}

test "a flower that's picked in a garden that he then goes around earns nothing" {
  tab = start_walk(from: Walk { garden: 7, flowers: [7] })
  for _ in 0..2 {
    go_around(tab)
    expect earned(tab) == (8, [])
  }

  tab.reload()
  expect earned(tab) == (8, [])
}

test "a flower that he picks and then takes around the garden is the walk's, and no record" {
  set_time_limit(120s)
  tab = start_walk(small_window)
  follow(tab, routes.at_par(1), patience: 8)
  go_around(tab)
  tab.reload()
  tab.click("Back to garden 2")
  expect tab.texts(css(".flowers")) == ["1 flower"] and earned(tab) == (2, [])
}

test "open gardens outlast a reload and a new walk" {
  set_time_limit(120s)
  tab = start_walk(small_window)
  go_around(tab, gardens: 2)
  tab.reload()
  tab.click("Start afresh")
  wait(100ms)
  cross(tab, across_lily_pond(50, 2))
  open_map(tab)
  expect open_gardens(tab).size == 3 and records_of(tab, 1) == ["5.0 s", "2 stones", "–"]
}

test "an earlier save's rosettes outlast that walk and the next" {
  set_time_limit(120s)
  tab = open_game(small_window)
  tab.store(:local, "basilisk", `{"unfinished": {"garden": 4, "flowers": [0, 2]}}`)
  tab.reload()
  open_map(tab)
  expect open_gardens(tab).size == 5 and tab.is_visible("2 of 24 rosettes")
  expect tab.texts(css(".record")).filter(record => record != "–") == ["Picked", "Picked"]
  tab.click("Back to the title")
  tab.click("Back to garden 5")
  expect tab.texts(css(".flowers")) == ["2 flowers"]
  go_around(tab, gardens: 4)
  wait(1400ms)
  tab.click("Play again")
  wait(100ms)
  cross(tab, across_lily_pond(60, 3))
  tab.reload()
  open_map(tab)
  expect tab.is_visible("2 of 24 rosettes") and records_of(tab, 3) == ["–", "–", "Picked"]
}

test "two tabs each keep the other's records" {
  set_time_limit(180s)
  tabs = [open_game(small_window), open_game(small_window)]
  for (tab, tenths, stones) in [(tabs[0], 100, 4), (tabs[1], 140, 2)] {
    visit(tab, "The Lily Pond")
    cross(tab, across_lily_pond(tenths, stones))
    expect tab.texts(css(".result"))[0] == "{tenths / 10}.0 s"
  }

  for tab in tabs {
    tab.reload()
    open_map(tab)
    expect records_of(tab, 1) == ["10.0 s", "2 stones", "–"]
  }
}

test "a record that another tab has set is kept and isn't beaten, though this tab never heard of it" {
  set_time_limit(120s)
  tab = open_game(small_window)
  visit(tab, "The Lily Pond")
  save_records(tab, open: 6, bests: [(1, Best { tenths: 40, stones: 4 })], is_heard: false)
  cross(tab, across_lily_pond(50, 2))
  expect tab.texts(css(".visit-card div:has(> .badge) dt")) == ["Stones"]
  expect stored_best(tab, 1) == Best { tenths: 40, stones: 2 } and earned(tab) == (6, [])
}

test "records last for as long as the page, though the browser can't save" {
  set_time_limit(120s)
  tab = open_game(small_window)
  tab.set_storage_full(true)
  for route in [across_lily_pond(55, 3), across_lily_pond(60, 2)] {
    visit(tab, "The Lily Pond")
    cross(tab, route)
    wait(2s)
  }

  open_map(tab)
  expect open_gardens(tab).size == 2 and records_of(tab, 1) == ["5.5 s", "2 stones", "–"]
}
