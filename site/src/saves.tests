import test_tabs { BrowserTab, css, open_blank_tab, open_tab, role }
import ./player { go_around, start_in_garden, start_playing }
import ./rules/records { Best }

with test_tabs

test "a reload offers the garden that he had reached, with the clock where it was" {
  tab = start_playing()
  go_around(tab, gardens: 2)
  tab.reload()
  tab.click("Back to garden 3")
  expect tab.texts(css("h1")) == ["3 of 8 The Fountain Court"]
  expect tab.texts(role(:timer)) == ["2:00 late"]
  tab.reload()
  tab.click("Start afresh")
  expect tab.texts(css("h1")) == ["1 of 8 The Lily Pond"]
}

test "arriving forgets the walk, and keeps the better of two times" {
  (earlier, best) = each((6000, "0:30"), (18_000, "1:00"))
  tab = open_tab("/")
  tab.store(:local, "basilisk", `{"unfinished": {"garden": 7}, "best_ticks": ` + "{earlier}}")
  tab.click("Back to garden 8")
  go_around(tab)
  tab.reload()
  expect tab.is_visible("Set off") and tab.is_visible("At his most punctual, he was {best} late.")
}

test "a saved walk brings its sculptures and flowers to the party" {
  tab = start_in_garden(
    8,
    fields: `"flowers": [0, 4], "self_portraits": 2, "tumbles": 3, "sculptures": [`
      + `{"garden": 3, "id": 2, "age": 5}, {"garden": 3, "id": 99, "age": 5}]`,
  )
  expect tab.texts(css(".flowers")) == ["2 flowers"]
  go_around(tab)
  expect tab.texts(css("h1")) == ["He made it, 1:00 late, with 2 of 8 flowers and 3 tumbles."]
  expect tab.is_visible("On show: 1 gnome, a self-portrait.")
}

test "a saved walk in a garden that doesn't exist is ignored" {
  tab = open_tab("/")
  tab.store(:local, "basilisk", `{"unfinished": {"garden": 8}}`)
  tab.reload()
  expect tab.is_visible("Set off")
}

test "he arrives and can play again, though the browser can't save" {
  tab = start_in_garden(8)
  tab.set_storage_full(true)
  go_around(tab)
  expect tab.is_visible("On show: nothing at all.") and tab.is_visible("Play again")
}

fn stored_records(tab: BrowserTab) -> Records {
  json.decode<Records>(tab.stored(:local, "basilisk-records") else return Records())
}

// How many gardens are open, and which have their flowers. The first is number 1.
fn earned(tab: BrowserTab) -> (Int, List<Int>) {
  stored = stored_records(tab)
  flowers = [1, 2, 3, 4, 5, 6, 7, 8].filter(number => stored.best(number - 1).has_flower)
  (stored.furthest + 1, flowers)
}

test "going around opens gardens, and sets no record" {
  tab = start_playing()
  go_around(tab, gardens: 2)
  expect earned(tab) == (3, []) and stored_records(tab).best(0) == Best {}
}

test "an earlier save opens the gardens that it reached, earns its flowers, and is left as it is" {
  (save, open, flowers) = each<(Str, Int, List<Int>)>(
    (`{"unfinished": {"garden": 4, "flowers": [0, 2]}}`, 5, [1, 3]),
    (`{"unfinished": {"garden": 1, "flowers": [0]}, "finished": {"flowers": [5]}}`, 8, [1, 6]),
    (`{"best_ticks": 62000}`, 8, []),
  )

  tab = open_blank_tab()
  tab.store(:local, "basilisk", save)
  tab.visit("/")
  expect earned(tab) == (open, flowers) and tab.stored(:local, "basilisk") == save
}

test "what an earlier save earned outlasts it, even if the page never heard of that save" {
  tab = start_playing()
  save = `{"unfinished": {"garden": 4, "flowers": [2]}}`
  tab.store(:local, "basilisk", save, is_heard: each(true, false))
  go_around(tab)
  tab.reload()
  expect tab.is_visible("Back to garden 2") and earned(tab) == (5, [3])
}

test "a flower that's picked in a garden that he then goes around earns nothing" {
  tab = open_tab("/")
  save = `{"unfinished": {"garden": 6, "flowers": [6]}, "keeps_records": true}`
  tab.store(:local, "basilisk", save)
  tab.click("Back to garden 7")
  for _ in 0..2 {
    go_around(tab)
    expect earned(tab) == (8, [])
  }

  tab.reload()
  expect earned(tab) == (8, [])
}
