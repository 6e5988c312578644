import ./garden { Garden }
import ./gardens
import ./geometry { point }
import ./progress { GardenNumber, Progress }
import ./stones { Subject }
import ./things { Kind, Thing }
import ./world { World }

// The Lily Pond, with things that hang still, each in plain view of the start and the gate.
fn journey_among(kinds: [Kind], start: Point = point(190, 590)) -> Journey {
  things = List.filled_by(kinds.size, id => {
    spot = point(100.0 + 250.0 * F64(id), 200)
    Thing { kind: kinds[id], motion: :pace(spot, spot), period: 1 }
  })

  Journey { progress: Progress {}, world: World(Garden { ..gardens.all[0], start, things }) }
}

fn among_four_bees() -> Journey { journey_among([:bee, :bee, :bee, :bee]) }

fn pointing_at(journey: Journey, id: Int) -> Moves {
  Moves { pointer: journey.world.pose(id).bounds.center() }
}

// He looks at each of the bees in turn, for a tick at each of these times.
fn glances(times: [F64]) -> List<(Moves, F64)> {
  journey = among_four_bees()
  List.filled_by(times.size, i => (pointing_at(journey, i % 4), times[i]))
}

fn stones_from(held: [F64], released: [F64]) -> Int {
  all = glances(held + released)
  stones_of_one_press(among_four_bees(), 1000, all[..held.size], all[held.size..])
}

test stones_from {
  [], [1005.0, 1010.0, 1015.0]            => 1
  [1005.0, 1100.0, 1249.9], [1250.0, 9e9] => 1
  [1005.0, 1100.0, 1250.0], []            => 2
  [1005.0, 1250.0, 1255.0, 1260.0], []    => 4
  // An event can be stamped a little later than the frame that follows it.
  [995.0, 995.0, 1245.0], []              => 1
}

test "a stone counts against its press even if it opens the gate, and he leaves on that tick" {
  var journey = journey_among([:gnome], start: point(1190, 590)), presses = Presses()
  presses.hold("KeyS", 0)
  moves = pointing_at(journey, 0)
  [:crossed(crossing), :left_garden] = tick(edit journey, edit presses, moves, 5) else {
    panic("he didn't leave")
  }

  expect crossing.score.stones == 1 and journey.stones_made == 1 and presses.are_spent()
}

test "a tap is lost while he's dazed, and a press that outlasts the daze isn't" {
  (held, expected) = each((false, 0), (true, 1))
  var journey = Journey(Progress {}), presses = Presses()
  journey.restart_garden()
  if held { presses.hold("KeyS", 0) } else { presses.tap(0) }
  for count in 1..=110 {
    expect journey.stones_made == 0
    _ = tick(edit journey, edit presses, pointing_at(journey, 1), 5.0 * F64(count))
  }

  expect journey.stones_made == expected
}

type Holder = letter | arrow | button
type Act = hold(Holder) | release(Holder) | tap | frame(ticks: TickCount)
type TickCount = Int where 1 <= it <= 20

// Two keys, the button and a finger all act at once, and he has something new to look at on every
// tick. A frame takes 60 milliseconds, so no press here lasts for more than 240.
test "however short presses overlap, each makes one stone" (acts: List<Act>) {
  var journey = among_four_bees(), presses = Presses()
  var now = 0.0, pressed = 0, began = Map<Text, F64>()
  for act in acts[..min(acts.size, 20)] + [Act.frame(20)] {
    match act {
      :hold(holder) => {
        presses.hold(holder.name, now)
        began[holder.name] = now
        pressed += 1
      }
      :release(holder) => presses.release(holder.name)
      :tap => {
        presses.tap(now)
        pressed += 1
      }
      :frame(ticks) => {
        now += 60.0
        for holder, time in began {
          if now - time > 240.0 { presses.release(holder) }
        }

        for _ in 0..ticks {
          awake = [0, 1, 2, 3].first_where(id => not journey.world.stones.has(:thing(id))) else 0
          _ = tick(edit journey, edit presses, pointing_at(journey, awake), now)
        }
      }
    }

    expect journey.stones_made <= pressed
  }

  expect journey.stones_made == pressed
}

// The turn that the help gives his head, in degrees, and what he sees without it and with it.
fn effect_of_help(take journey: Journey, moves: Moves) -> (F64, Subject?, Subject?) {
  unhelped =
    journey.after(Wish { stride: moves.stride, springs: moves.springs, aim: moves.pointer })
  var presses = Presses()
  _ = tick(edit journey, edit presses, moves, 0)
  (plain, helped) = (unhelped.world.him.look, journey.world.him.look)
  turn = plain.perpendicular().dot(helped).atan2(plain.dot(helped)).to_degrees()
  (turn.abs(), unhelped.world.gaze().target, journey.world.gaze().target)
}

fn expect_fair_help(journey: Journey, moves: Moves) {
  (turn, without, with_help) = effect_of_help(journey, moves)
  expect turn <= 1.4
  expect turn == 0.0 or (without is none and with_help is some(:thing(_)))
}

fn springing_in(garden: GardenNumber, stride: Stride, ticks: Int) -> Journey {
  var journey = Journey(Progress { garden })
  for count in 0..ticks { _ = journey.step(Wish { stride, springs: count == 10 }) }
  journey
}

test "as he springs toward the orchard's urns, the help neither saves him nor gets him caught" {
  journey = springing_in(4, :right, each(30, 50, 70))
  for y in 100..600 by 2 {
    expect_fair_help(journey, Moves { stride: :right, pointer: point(1000, F64(y)) })
  }
}

type Ticks = Int where 0 <= it < 150
type Reach = Int where 0 <= it < 1400

test "however he's moving, the help turns him by at most 1.4°, and only from nothing to a thing" (
  garden: GardenNumber,
  stride: Stride,
  ticks: Ticks,
  reach: Reach,
  is_dazed: Bool,
) {
  set_time_limit(120s)
  journey = Journey { ..springing_in(garden, stride, ticks), daze: if is_dazed { 50 } else { 0 } }

  // These just miss the top corners of the things.
  eye = journey.world.him.eye()
  for id in 0..journey.world.ages.size {
    bounds = journey.world.pose(id).bounds
    look = (point(bounds.left, bounds.top - F64(ticks % 20)) - eye).unit()
    expect_fair_help(journey, Moves { stride, springs: true, pointer: eye + look * F64(reach) })
  }
}
