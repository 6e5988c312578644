import test_tabs { BrowserTab, css, role, wait }
import ./player {
  color_at, glance_at, go_around, hold_for, is_gray, open_game, start_walk, touch_screen,
}
import ./saved_games { Walk, save_walks, snail_sculpture }

with test_tabs

test "the picture and its caption show what he petrified, and the picture can be saved" {
  set_time_limit(120s)
  tab = start_walk()
  wait(1200ms)
  glance_at(tab, 960, 573)
  hold_for(tab, "d", 1300ms)
  go_around(tab, gardens: 8)
  expect tab.texts(css("h1")) == ["He made it, 8:02 late, with 0 of 8 flowers and 1 tumble."]
  expect tab.is_visible("On show: 1 snail.")
  expect is_gray(color_at(tab, 633, 391, canvas: css("#picture")))

  tab.click("Save the picture")

  // The browser encodes it in real time, which one long wait on the page's clock would skip over.
  for _ in 0..5000 {
    if tab.downloads().is_empty() { wait(10ms) } else { break }
  }

  expect tab.downloads().size == 1
  expect tab.downloads()[0].name == "accidental-sculpture-garden.png"
  expect tab.downloads()[0].body[1..4] == "PNG".bytes
}

test "playing again starts from nothing, and the next picture is of an empty lawn" {
  set_time_limit(120s)
  tab = start_walk()
  wait(1200ms)
  glance_at(tab, 960, 573)
  go_around(tab, gardens: 8)
  wait(1400ms)
  tab.click("Play again")
  expect tab.texts(css("h1")) == ["1 of 8 The Lily Pond"]
    and tab.texts(role(:timer)) == ["0:00 late"]
  go_around(tab, gardens: 8)
  expect tab.is_visible("On show: nothing at all.")
  expect not is_gray(color_at(tab, 633, 391, canvas: css("#picture")))
}

test "the picture can be seen again after a reload" {
  tab = start_walk(from: Walk { garden: 8, sculptures: [snail_sculpture] })
  go_around(tab)
  tab.reload()
  tab.click("See his last picture")
  expect tab.is_visible("On show: 1 snail.")
  expect is_gray(color_at(tab, 633, 391, canvas: css("#picture")))
}

type Move = reload | play | pass_gate

// Takes the move if the screen offers it. `play` takes the first of its buttons that's there.
fn make(tab: BrowserTab, move: Move) {
  match move {
    :reload => tab.reload()
    :play => {
      wait(2s)
      labels = ["Play again", "Start afresh", "Set off"]
      if labels.first_where(label => tab.count(role(:button, label)) > 0) is some(label) {
        tab.click(label)
      }
    }
    :pass_gate => if tab.count(role(:button, "Pause")) > 0 { go_around(tab) }
  }
}

test "whatever is done short of arriving again, the last picture is kept" {
  set_time_limit(120s)
  tab = start_walk(from: Walk { garden: 8, flowers: [3], self_portraits: 1 })
  tab.set_frame_rate(4)
  go_around(tab)
  caption = tab.texts(css(".arrival div"))
  for move in [each(Move.reload, :play), each(Move.reload, :play, :pass_gate)] { make(tab, move) }
  tab.reload()
  tab.click("See his last picture")
  expect tab.texts(css(".arrival div")) == caption
}

// It tries every button, so it doesn't matter which of them a screen puts under the player's thumb.
test "nothing that's pressed in the first moments dismisses the picture" {
  set_time_limit(120s)
  tab = start_walk(from: Walk { garden: 8 })
  go_around(tab)
  wait(each(0s, 1s))
  for box in tab.bounding_boxes(css("button")) {
    tab.finger_down(css("html"), box.x + box.width / 2.0, box.y + box.height / 2.0)
    tab.finger_up()
    expect tab.is_visible("On show: nothing at all.")
  }
}

test "on a tablet, a last tap where Spring was doesn't dismiss the picture" {
  set_time_limit(120s)
  tab = start_walk(touch_screen(1180, 820))
  spring = tab.bounding_box("Spring")
  go_around(tab, gardens: 8)
  tab.finger_down(css("html"), spring.x + 32.0, spring.y + 16.0)
  tab.finger_up()
  expect tab.is_visible("Save the picture")
}

test "looking at the last picture doesn't cost him a walk that's under way" {
  tab = open_game()
  save_walks(tab, unfinished: Walk { garden: 3 }, finished: Walk { garden: 8 })
  tab.click("See his last picture")
  tab.click("Back to garden 3")
  expect tab.texts(css("h1")) == ["3 of 8 The Fountain Court"]
}
