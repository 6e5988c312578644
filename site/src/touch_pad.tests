import random
import test_tabs { wait }
import ./player {
  Device, aim_at, garden, is_he_at, phone, scale_of, start_walk, stones, touch_screen,
}
import ./rules/basilisk { Stride, Wish }
import ./rules/gardens
import ./rules/geometry { point }
import ./rules/world { World }

with test_tabs

const tablet = touch_screen(1280, 800)

test "one finger runs while another aims, and he glances only when that's lifted" {
  tab = start_walk(tablet)
  scale = scale_of(tab, garden)

  // This lifts the finger between two leaves, either of which would fall into the glance.
  wait(500ms)
  tab.finger_down("Slither right", 30, 30)
  tab.finger_down(garden, 960.0 * scale, 573.0 * scale, finger: 2)
  wait(500ms)
  tab.finger_up()
  expect stones(tab) == []
  tab.finger_up(finger: 2)
  wait(200ms)
  expect stones(tab) == ["snail"] and is_he_at(tab, 320, 590)
}

test "a lifted finger petrifies only the snail, however long it was down" {
  tab = start_walk(tablet)
  scale = scale_of(tab, garden)
  tab.finger_down(garden, 960.0 * scale, 573.0 * scale)
  wait(1250ms)
  tab.finger_up()
  wait(650ms)
  expect stones(tab) == ["snail"]
}

test "a touch that's interrupted stops him, and petrifies nothing" {
  tab = start_walk(tablet)
  scale = scale_of(tab, garden)
  tab.finger_down("Slither right", 30, 30)
  tab.finger_down(garden, 960.0 * scale, 573.0 * scale, finger: 2)
  wait(500ms)
  tab.cancel_touch()
  wait(600ms)
  expect stones(tab) == [] and is_he_at(tab, 320, 590)
}

test "a thumb that slides from → onto ← turns him round, and back again, until it's lifted" {
  set_time_limit(120s)
  tab = start_walk(phone)
  tab.finger_down("Slither right", 32, 32)
  wait(500ms)
  tab.finger_move("Slither left", 32, 32)
  wait(1s)

  // A tumble would have put him back at 190.
  expect is_he_at(tab, 99, 590)
  tab.finger_move("Slither right", 32, 32)
  wait(1s)
  expect is_he_at(tab, 307, 590)
  tab.finger_up()
  wait(500ms)
  expect is_he_at(tab, 320, 590)
}

test "a thumb that drifts from → onto the snail keeps him going, and doesn't glance" {
  tab = start_walk(phone)
  scale = scale_of(tab, garden)
  tab.finger_down("Slither right", 32, 32)
  tab.finger_move(garden, 960.0 * scale, 573.0 * scale)
  wait(500ms)
  tab.finger_up()
  wait(500ms)
  expect is_he_at(tab, 320, 590) and stones(tab) == []
}

test "a finger that slides from the sky onto → doesn't move him" {
  tab = start_walk(phone)
  tab.finger_down(garden, 30, 30)
  tab.finger_move("Slither right", 32, 32)
  wait(500ms)
  expect is_he_at(tab, 190, 590)
}

test "a thumb that's held through a pause has to come down again, though it slides" {
  tab = start_walk(phone)
  tab.finger_down("Slither right", 32, 32)
  tab.press("escape")
  tab.press("escape")
  tab.finger_move("Slither left", 32, 32)
  wait(500ms)
  expect is_he_at(tab, 190, 590)
}

table Place | target: Str     | stride: Stride {
  left      | "Slither left"  | :left
  right     | "Slither right" | :right
  spring    | "Spring"        | :still
  sky       | garden          | :still
}

test "however two fingers land, slide and lift, he goes by the arrow that was last taken" {
  set_time_limit(180s)
  var dice = random.new(each(1, 2))
  tab = start_walk(Device { ..phone, frame_rate: 10 })
  var model = World(gardens.all[0]), down = Map<Int, Place>()

  // The fingers that are steering, and their arrows. The latest is last.
  var steering = List<(Int, Stride)>()
  for _ in 0..60 {
    (finger, place) = (1 + dice.below(2), Place.all[dice.below(4)])
    if not down.has(finger) {
      // A spring would take him off the ground, where he's looked for.
      if place == :spring { continue }
      tab.finger_down(place.target, 32, 32, finger: finger)
      down[finger] = place
      if place.stride != :still { steering.push((finger, place.stride)) }
    } else if dice.below(4) == 0 {
      tab.finger_up(finger: finger)
      _ = down.swap_remove(finger)
      steering.retain(((other, _)) => other != finger)
    } else {
      // Between ← and Spring, it goes by way of the sky, so as not to pass over →.
      if (down.get(finger), place) is (some(:left), :spring) | (some(:spring), :left) {
        tab.finger_move(garden, 32, 32, finger: finger)
      }

      tab.finger_move(place.target, 32, 32, finger: finger)
      down[finger] = place
      turns = steering.any(((other, held)) => other == finger and held != place.stride)
      if turns and place.stride != :still {
        steering.retain(((other, _)) => other != finger)
        steering.push((finger, place.stride))
      }
    }

    // No time passes while he's heading off the bank.
    stride = steering.last()?.1 else :still
    if stride == :right and model.him.position.x > 310.0 { continue }

    // He looks up, so that his chin doesn't hide his bow tie.
    aim_at(tab, 640, 100)
    wait(200ms)
    for _ in 0..40 { model.step(Wish { stride }) }
    expect is_he_at(tab, model.him.position.x, 590)
  }
}

test "a finger that's lifted from the snail petrifies it, though another rests on the sky" {
  tab = start_walk(tablet)
  scale = scale_of(tab, garden)
  tab.finger_down(garden, 960.0 * scale, 573.0 * scale)
  tab.finger_down(garden, 100.0 * scale, 100.0 * scale, finger: 2)
  wait(1200ms)
  tab.finger_up()
  wait(200ms)
  expect stones(tab) == ["snail"]
}

type Intrusion = lands_first | lands_second | slides_after_lift | lands_after_lift

test "he glances where a finger is lifted and nowhere else, whatever another finger does" {
  set_time_limit(120s)
  (intrusion, is_on_snail) = (Intrusion.all[each(0..4)], each(true, false))
  tab = start_walk(tablet)
  scale = scale_of(tab, garden)
  (snail, sky) = (point(960, 573) * scale, point(100, 100) * scale)
  (aim, other) = if is_on_snail { (snail, sky) } else { (sky, snail) }
  wait(1200ms)
  if intrusion is :lands_first | :slides_after_lift {
    tab.finger_down(garden, other.x, other.y, finger: 2)
  }

  tab.finger_down(garden, aim.x, aim.y)
  if intrusion == :lands_second { tab.finger_down(garden, other.x, other.y, finger: 2) }
  tab.finger_up()
  if intrusion == :slides_after_lift { tab.finger_move(garden, other.x + 4.0, other.y, finger: 2) }
  if intrusion == :lands_after_lift { tab.finger_down(garden, other.x, other.y, finger: 2) }
  wait(300ms)
  expect stones(tab) == (if is_on_snail { ["snail"] } else { [] })
}
