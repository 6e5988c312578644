import ./basilisk { Stride, Wish }
import ./geometry { Point, point }
import ./journey { Event, Journey }
import ./progress { GardenNumber, Progress }

type StartTick = Int where 0 <= it < 800
type ShortTicks = Int where 0 <= it < 50

// A jerky aim, which goes on to another of the garden's things every few ticks. After the last, it
// goes to the orchard's standing urn, in which he can see himself.
fn jerky_aim(journey: Journey, first: u8, tick: Int) -> Point {
  id = (Int(first) + tick / 3) % (journey.world.ages.size + 1)
  if id < journey.world.ages.size {
    journey.world.pose(id).bounds.center()
  } else {
    point(1010, 542)
  }
}

fn stone_in(events: [Event]) -> Event? { events.first_where(event => event is :petrified(_)) }

test "a short press petrifies just the first thing that he sees, and blazes until it's over" (
  garden: GardenNumber,
  start: StartTick,
  held: ShortTicks,
  first: u8,
  stride: Stride,
  springs: Bool,
) {
  var journey = Journey(Progress { garden }), presses = Presses(), has_made_stone = false
  for _ in 0..start { _ = journey.step(Wish {}) }
  presses.hold("pointer", 1000)
  for tick in 0..80 {
    if tick == held { presses.release("pointer") }
    is_down = tick < max(held, 24)
    wish = Wish { stride, springs, aim: jerky_aim(journey, first, tick) }

    // This one raises his shades as soon as he has made a stone.
    var careful = copy journey
    expected =
      stone_in(careful.step(Wish { ..wish, lowers_shades: is_down and not has_made_stone }))

    presses.tick(1005.0 + 5.0 * F64(tick))
    (lowers_shades, is_spent) = (presses.lower_shades(), presses.are_spent())
    made = stone_in(journey.step(Wish { ..wish, lowers_shades, is_spent }))
    expect made == expected
    expect (journey.world.blaze() is not none) == (is_down or journey.world.stones.has(:basilisk))
    if made is not none {
      presses.count_stone()
      has_made_stone = true
    }
  }
}

// How many stones the presses make in these milliseconds, if he sees something new on every tick.
fn stones_made(edit presses: Presses, from: Int, to: Int) -> Int {
  var count = 0
  for now in from..to by 5 {
    presses.tick(F64(now))
    if presses.are_spent() { continue }
    presses.count_stone()
    count += 1
  }

  count
}

test "a press sweeps from a quarter of a second until it's let go, and a tap doesn't stop it" {
  var presses = Presses()
  presses.hold("KeyS", 1000)
  expect stones_made(edit presses, 1000, 1250) == 1
  expect stones_made(edit presses, 1250, 1300) == 10
  presses.tap(1300)
  expect stones_made(edit presses, 1300, 1350) == 10
  presses.release("KeyS")
  expect stones_made(edit presses, 1350, 2000) == 0
}

test "two short presses that overlap make a stone each, and don't add up to a long one" {
  var presses = Presses()
  presses.hold("KeyS", 1000)
  expect stones_made(edit presses, 1000, 1200) == 1
  presses.hold("pointer", 1200)
  presses.release("KeyS")
  expect stones_made(edit presses, 1200, 1450) == 1
}

test "a tap that catches nothing doesn't leave its stone to a press that has had one" {
  var presses = Presses()
  presses.hold("KeyS", 1000)
  expect stones_made(edit presses, 1000, 1050) == 1
  presses.tap(1050)
  for now in 1050..1170 by 5 { presses.tick(F64(now)) }
  expect stones_made(edit presses, 1170, 1250) == 0
}
