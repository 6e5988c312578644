import test_tabs { css, open_tab, role }
import ./player { go_around, start_in_garden, start_playing }

with test_tabs

test "a reload offers the garden that he had reached, with the clock where it was" {
  tab = start_playing()
  go_around(tab, gardens: 2)
  tab.reload()
  tab.click("Back to garden 3")
  expect tab.texts(css("h1")) == ["3 of 8 The Fountain Court"]
  expect tab.texts(role(:timer)) == ["2:00 late"]
  tab.reload()
  tab.click("Start afresh")
  expect tab.texts(css("h1")) == ["1 of 8 The Lily Pond"]
}

test "arriving forgets the walk, and keeps the better of two times" {
  (earlier, best) = each((6000, "0:30"), (18_000, "1:00"))
  tab = open_tab("/")
  tab.store(:local, "basilisk", `{"unfinished": {"garden": 7}, "best_ticks": ` + "{earlier}}")
  tab.click("Back to garden 8")
  go_around(tab)
  tab.reload()
  expect tab.is_visible("Set off") and tab.is_visible("At his most punctual, he was {best} late.")
}

test "a saved walk brings its sculptures and flowers to the party" {
  tab = start_in_garden(
    8,
    fields: `"flowers": [0, 4], "self_portraits": 2, "tumbles": 3, "sculptures": [`
      + `{"garden": 3, "id": 2, "age": 5}, {"garden": 3, "id": 99, "age": 5}]`,
  )
  expect tab.texts(css(".flowers")) == ["2 flowers"]
  go_around(tab)
  expect tab.texts(css("h1")) == ["He made it, 1:00 late, with 2 of 8 flowers and 3 tumbles."]
  expect tab.is_visible("On show: 1 gnome, a self-portrait.")
}

test "a saved walk in a garden that doesn't exist is ignored" {
  tab = open_tab("/")
  tab.store(:local, "basilisk", `{"unfinished": {"garden": 8}}`)
  tab.reload()
  expect tab.is_visible("Set off")
}

test "he arrives and can play again, though the browser can't save" {
  tab = start_in_garden(8)
  tab.set_storage_full(true)
  go_around(tab)
  expect tab.is_visible("On show: nothing at all.") and tab.is_visible("Play again")
}
