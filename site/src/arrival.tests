import test_tabs { css, role, wait }
import ./player { color_at, glance_at, go_around, hold_for, is_gray, start_playing, stones }

with test_tabs

test "the picture and its caption show what he petrified, and the picture can be saved" {
  set_time_limit(120s)
  tab = start_playing()
  wait(1200ms)
  glance_at(tab, 960, 573)
  hold_for(tab, "d", 1300ms)
  go_around(tab, gardens: 8)
  expect tab.texts(css("h1")) == ["He made it, 8:02 late, with 0 of 8 flowers and 1 tumble."]
  expect tab.is_visible("On show: 1 snail.")
  expect is_gray(color_at(tab, 633, 391, canvas: css("#picture")))

  tab.click("Save the picture")

  // The browser encodes it in real time, which one long wait on the page's clock would skip over.
  for _ in 0..5000 {
    if tab.downloads().is_empty() { wait(10ms) } else { break }
  }

  expect tab.downloads().size == 1
  expect tab.downloads()[0].name == "accidental-sculpture-garden.png"
  expect tab.downloads()[0].body[1..4] == "PNG".bytes
}

test "playing again starts from nothing, and the next picture is of an empty lawn" {
  set_time_limit(120s)
  tab = start_playing()
  wait(1200ms)
  glance_at(tab, 960, 573)
  go_around(tab, gardens: 8)
  tab.click("Play again")
  expect tab.texts(css("h1")) == ["1 of 8 The Lily Pond"]
    and tab.texts(role(:timer)) == ["0:00 late"]
  go_around(tab, gardens: 8)
  expect tab.is_visible("On show: nothing at all.")
  expect not is_gray(color_at(tab, 633, 391, canvas: css("#picture")))
}

test "the picture can be seen again after a reload" {
  tab = player.start_in_garden(8, fields: `"sculptures": [{"garden": 0, "id": 4, "age": 5}]`)
  go_around(tab)
  tab.reload()
  tab.click("See his last picture")
  expect tab.is_visible("On show: 1 snail.")
  expect is_gray(color_at(tab, 633, 391, canvas: css("#picture")))
}
