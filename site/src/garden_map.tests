import test_tabs { BrowserTab, css, open_tab, role, wait }
import ./player { go_around, is_he_at, open_gardens, open_map, records_of, start_playing }

with test_tabs

test "with nothing saved, only the Lily Pond is open, and there are no records" {
  tab = open_tab("/")
  open_map(tab)
  expect tab.texts(css(".map h2")) == gardens.all.map(garden => garden.name)
  expect open_gardens(tab) == ["The Lily Pond"] and tab.count(role(:img, "Shut")) == 7
  expect tab.texts(css(".record")) == List.filled(24, "–")
  tab.click("Back to the title")
  expect tab.is_visible("Set off")
}

test "going around two gardens opens the third, and the map leads back to the paused walk" {
  set_time_limit(120s)
  tab = start_playing()
  go_around(tab, gardens: 2)
  open_map(tab)
  expect open_gardens(tab) == ["The Lily Pond", "The Butterfly Terrace", "The Fountain Court"]
  expect tab.texts(css(".record")) == List.filled(24, "–")
  wait(2s)
  if each(true, false) { tab.click("Back to the walk") } else { tab.press("escape") }
  wait(200ms)
  expect tab.is_visible("Catching his breath") and tab.texts(role(:timer)) == ["2:00 late"]
  expect is_he_at(tab, 140, 600)
}

test "the party offers the map, which leads back to the picture" {
  set_time_limit(120s)
  tab = open_tab("/")
  tab.store(:local, "basilisk", `{"finished": {"garden": 7, "self_portraits": 1}}`)
  tab.click("See his last picture")
  wait(2s)
  open_map(tab)
  expect open_gardens(tab).size == 8
  tab.click("Back to the party")
  expect tab.is_visible("On show: a self-portrait.")
}

test "each garden shows its own records, and its own picture" {
  tab = open_tab("/")
  bests =
    `[[0, {"tenths": 123, "stones": 3}], [1, {"tenths": 70, "stones": 1, "has_flower": true}]]`
  tab.store(:local, "basilisk-records", `{"furthest": 2, "bests": ` + bests + "}")
  open_map(tab)
  expect records_of(tab, 1) == ["12.3 s", "3 stones", "–"]
  expect records_of(tab, 2) == ["7.0 s", "1 stone", "Picked"]
  expect records_of(tab, 3) == ["–", "–", "–"]

  // The first has a pond where the second has brambles.
  colors = [1, 2].map(number => {
    player.color_at(tab, 640, 665, canvas: css(".plot:nth-child({number}) canvas"))
  })

  expect colors.map(color => color.b > 150) == [true, false]
}
