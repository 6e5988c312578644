import ./geometry { point }

fn run(edit journey: Journey, ticks: Int, wish: Wish = Wish {}) -> List<Event> {
  var events = List<Event>()
  for _ in 0..ticks { events.append(journey.step(wish)) }
  events
}

fn glance_at(edit journey: Journey, id: Int) -> List<Event> {
  journey.step(Wish { aim: journey.world.pose(id).bounds.center(), lowers_shades: true })
}

test "a thing that's petrified twice is one sculpture, in its latest pose" {
  var journey = Journey(Progress {})
  expect glance_at(edit journey, 1) == [:petrified(:thing(1))]
  expect glance_at(edit journey, 1) == []
  expect run(edit journey, 1250) == [:woke(:thing(1))]
  expect glance_at(edit journey, 1) == [:petrified(:thing(1))]
  expect journey.progress.poses() == [journey.world.pose(1)]

  _ = journey.take_detour()
  _ = run(edit journey, daze_ticks)
  for id in [0, 3] { _ = glance_at(edit journey, id) }
  expect journey.progress.catalog() == ["1 leaf", "2 butterflies"]
}

test "a soaking puts him back at the start, where he waits a moment" {
  var journey = Journey(Progress {})
  while journey.progress.tumbles == 0 { _ = journey.step(Wish { stride: :right }) }
  expect run(edit journey, 100, wish: Wish { stride: :right, springs: true }) == []
  expect journey.world.him.position == point(190, 590)
  expect run(edit journey, 20, wish: Wish { springs: true }) == [:sprang]
}

test "a basilisk who's petrified as he hits the water isn't fished out until he wakes" {
  var journey = Journey(Progress {})
  journey.world.him = Basilisk(point(640, 645))
  expect journey.step(Wish { aim: point(640, 700), lowers_shades: true }) == [:petrified(:basilisk)]
  expect run(edit journey, 1199) == []
  _ = run(edit journey, 1)
  expect journey.progress.tumbles == 1 and journey.progress.catalog() == ["a self-portrait"]
}

test "a flower is picked once, and is kept if the garden is started again" {
  var journey = Journey(Progress {})
  journey.world.him = Basilisk(point(640, 300))
  expect run(edit journey, 5) == [:picked_flower]
  journey.restart_garden()
  journey.world.him = Basilisk(point(640, 300))
  expect run(edit journey, 5) == [] and journey.progress.flowers == [0]
}

test "an open gate leads to the next garden" {
  var journey = Journey(Progress {})
  journey.world.him = Basilisk(point(1100, 590))
  expect run(edit journey, 100, wish: Wish { stride: :right }) is [:crossed(_), :left_garden]
  expect journey.world.garden.name == "The Butterfly Terrace"
}

test "each detour costs a minute, and the clock stops when he arrives" {
  var journey = Journey(Progress {})
  for _ in 0..9 { _ = journey.take_detour() }
  _ = run(edit journey, 500)
  expect journey.is_over and journey.progress.ticks == 8 * 60 * 200
}

// Puts him in the gateway, so that he leaves on the next tick.
fn leave(edit journey: Journey) -> Crossing {
  journey.world.him = Basilisk(journey.world.garden.gate)
  [:crossed(crossing), :left_garden] = journey.step(Wish {}) else panic("he didn't leave")
  crossing
}

test "a crossing's time is rounded down to a tenth of a second" {
  (ticks, tenths) = each((2460, 123), (2478, 123), (2479, 123), (2480, 124))
  var journey = Journey(Progress {})
  _ = run(edit journey, ticks - 1)
  expect leave(edit journey)
    == Crossing { garden: 0, score: Score { tenths, stones: 0 }, has_flower: false }
}

test "a crossing is timed from the tick on which he can first move" {
  var journey = Journey(Progress {})
  if each(false, true) { journey.restart_garden() } else { _ = leave(edit journey) }
  while journey.world.him.position == journey.world.garden.start {
    expect journey.attempt.ticks == 0
    _ = journey.step(Wish { stride: :right })
  }

  expect journey.attempt.ticks == 1
}

test "a crossing counts himself and repeats, and runs on through a tumble and its daze" {
  var journey = Journey(Progress {})
  _ = glance_at(edit journey, 1)
  _ = run(edit journey, 1250)
  _ = glance_at(edit journey, 1)
  journey.world.him = Basilisk(point(640, 645))
  _ = journey.step(Wish { aim: point(640, 700), lowers_shades: true })
  _ = run(edit journey, 1546)
  expect journey.progress.tumbles == 1
  expect leave(edit journey).score == Score { tenths: 140, stones: 3 }
}

test "a restart begins a new crossing, but he's late by both, and keeps the flower" {
  var journey = Journey(Progress {})
  journey.world.him = Basilisk(point(640, 300))
  expect glance_at(edit journey, 1) == [:petrified(:thing(1)), :picked_flower]
  _ = run(edit journey, 3999)
  journey.restart_garden()
  _ = run(edit journey, 109 + 2199)
  expect leave(edit journey)
    == Crossing { garden: 0, score: Score { tenths: 110, stones: 0 }, has_flower: true }
  expect journey.progress.ticks == 4000 + 109 + 2200
}

test "nothing that he did in a garden that he went around counts in the next" {
  var journey = Journey(Progress { flowers: [0] })
  expect glance_at(edit journey, 1) == [:petrified(:thing(1))]
  expect journey.take_detour() == [:left_garden]
  _ = run(edit journey, 109 + 199)
  expect leave(edit journey)
    == Crossing { garden: 1, score: Score { tenths: 10, stones: 0 }, has_flower: false }
}

type Degrees = Int where 0 <= it < 360

test "however he's played, stones wake in the order in which they were made" (
  garden: progress.GardenNumber,
  moves: List<(basilisk.Stride, Bool, Degrees)>,
) {
  var journey = Journey(Progress { garden }), stone = List<Subject>()
  for (stride, springs, degrees) in moves {
    for tick in 0..180 {
      look = geometry.heading(F64(degrees + tick).to_radians())
      aim = journey.world.him.eye() + look * 300.0
      for event in journey.step(Wish { stride, springs, aim, lowers_shades: true }) {
        if event == :left_garden { stone.clear() }
        if event is :woke(subject) { expect stone.remove(0) == subject }
        if event is :petrified(subject) {
          // A stone that's stared at as its time runs out is made again before it can move.
          if stone.first() == subject { _ = stone.remove(0) }
          stone.push(subject)
        }
      }

      expect stone.size <= 3
    }
  }
}
