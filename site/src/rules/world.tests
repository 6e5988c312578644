import ./garden { Wall }
import ./geometry { point, rect }
import ./things { Kind, Thing }
import ./score

// He starts on a lawn with an urn behind him. Ahead of him are a pond and then some brambles.
fn world_with(things: [Thing]) -> World {
  World(Garden {
    name: "",
    hint: "",
    par: score.Score { tenths: 0, stones: 0 },
    start: point(300, 600),
    gate: point(360, 600),
    flower: point(300, 440),
    walls: [Wall { bounds: rect(0, 600, 400, 720), material: :turf }],
    brambles: [rect(900, 640, 1280, 720)],
    mirrors: [:pond(400, 900, 640), :urn(point(100, 450), 40)],
    things,
  })
}

fn leaf_at(x: F64) -> Thing {
  Thing { kind: :leaf, motion: :drift(point(x, 0), point(x, 700), 0), period: 7, phase: 0.5 }
}

fn hanging(kind: Kind, x: F64) -> Thing {
  Thing { kind, motion: :pace(point(x, 200), point(x, 200)), period: 1 }
}

fn run(edit world: World, ticks: Int, wish: Wish = Wish {}) {
  for _ in 0..ticks { world.step(wish) }
}

fn glance_at(edit world: World, id: Int) {
  world.step(Wish { aim: world.pose(id).bounds.center(), lowers_shades: true })
}

test "a leaping koi hangs in the air for six seconds, and then finishes the same leap" {
  koi = Thing { kind: :koi, motion: :toss(point(500, 700), point(700, 700), 300), period: 2 }
  var world = world_with([koi])
  run(edit world, 99)
  var undisturbed = copy world
  glance_at(edit world, 0)
  run(edit undisturbed, 1)
  run(edit world, 1200)
  expect world.pose(0).bounds.center() == point(550, 475)
  for _ in 0..300 {
    expect world.pose(0) == undisturbed.pose(0)
    run(edit world, 1)
    run(edit undisturbed, 1)
  }
}

test "he stands on a stone leaf until it wakes, and then gets wet" {
  var world = world_with([leaf_at(460)])
  run(edit world, 540)
  glance_at(edit world, 0)
  run(edit world, 120, wish: Wish { stride: :right })
  run(edit world, 1080)
  expect world.him.is_standing() and world.him.position.x > 440.0 and world.mishap() is none
  run(edit world, 60)
  expect world.mishap() == Mishap.soaked
}

test "his own reflection stops him in mid-spring, and he finishes the spring when he wakes" {
  var world = world_with([])
  run(edit world, 20, wish: Wish { springs: true })
  world.step(Wish { aim: point(100, 450), lowers_shades: true })
  expect world.stones.has(:basilisk)
  caught = world.him
  run(edit world, 1200, wish: Wish { stride: :left, springs: true })
  expect world.him == caught and not world.stones.has(:basilisk)
  run(edit world, 57)
  expect world.him.position.y.is_near(470, 1) and world.is_at_flower()
}

test "nothing blazes on the tick when he wakes, though his shades are still down" {
  var world = world_with([])
  world.step(Wish { aim: point(100, 450), lowers_shades: true })
  run(edit world, 1199)
  expect world.blaze() is not none
  run(edit world, 1)
  expect world.him.are_shades_down and world.blaze() is none
}

test "a spent blaze follows his gaze, but keeps to its stone in place of anything that's awake" {
  var world = world_with([leaf_at(460), leaf_at(800)])
  glance_at(edit world, 0)
  strike = world.gaze()
  for aim in [world.pose(1).bounds.center(), point(100, 450)] {
    world.step(Wish { aim, lowers_shades: true, is_spent: true })
    expect world.gaze() != strike and world.blaze() == strike
  }

  world.step(Wish { aim: point(300, 0), lowers_shades: true, is_spent: true })
  expect world.blaze() == world.gaze()
  expect world.stones.queue.map(stone => stone.subject) == [:thing(0)]
}

test "a spent blaze keeps to the newest stone, though another press has looked at an older one" {
  var world = world_with([leaf_at(460), leaf_at(200), Thing { ..leaf_at(800), phase: 0.2 }])
  for id in [0, 1, 0] { glance_at(edit world, id) }
  world.step(Wish { aim: world.pose(2).bounds.center(), lowers_shades: true, is_spent: true })
  expect world.gaze().target == Subject.thing(2) and world.blaze()?.target == Subject.thing(1)
}

test "the gate is open only while every gnome is stone" {
  var world = world_with([hanging(:gnome, 600), hanging(:gnome, 200)])
  run(edit world, 40, wish: Wish { stride: :right })
  glance_at(edit world, 0)
  expect not world.is_through_gate()
  glance_at(edit world, 1)
  expect world.is_through_gate()
  run(edit world, 1998)
  expect world.is_through_gate()
  run(edit world, 1)
  expect not world.is_gate_open() and not world.is_through_gate()
}

test "brambles prickle him, and hide what has fallen into them" {
  var world = world_with([leaf_at(1000)])
  expect world.garden.mishap_at(point(1000, 645)) == Mishap.prickled
  run(edit world, 660)
  world.him.position = point(1000, 400)
  glance_at(edit world, 0)
  expect world.stones.queue.is_empty()
}

test "a thing that's out of sight can't be petrified" {
  var world = world_with([leaf_at(1340), Thing { ..leaf_at(1300), phase: 0.2 }])
  glance_at(edit world, 0)
  glance_at(edit world, 1)
  expect world.stones.queue.map(stone => stone.subject) == [:thing(1)]
}

test "with three stones, only a glance at a fourth thing wakes the oldest" {
  var world = world_with([460.0, 800.0, 200.0, 330.0].map(x => Thing { ..leaf_at(x), phase: 0.3 }))
  for id in [0, 1, 2] { glance_at(edit world, id) }
  three = world.stones.queue
  expect three.size == 3
  for id in [0, 1, 2] { glance_at(edit world, id) }
  for aim in [point(1000, 520), point(300, 700)] { world.step(Wish { aim, lowers_shades: true }) }
  expect world.stones.queue == three
  glance_at(edit world, 3)
  expect world.stones.queue.map(stone => stone.subject) == [:thing(1), :thing(2), :thing(3)]
}

// He glances at one of these on each of the given ticks, and this returns the ticks on which stones
// wake. Things 0 and 1 are gnomes, 2 to 4 are bees, and 5 stands for his reflection.
fn wakings(glances: [(Int, Int)]) -> List<(Int, Int)> {
  kinds: List<Kind> = [:gnome, :gnome, :bee, :bee, :bee]
  var world = world_with(List.filled_by(5, id => hanging(kinds[id], 200.0 + 150.0 * F64(id))))
  var woken = List<(Int, Int)>()
  for now in 0..5000 {
    before = world.stones.queue
    match glances.first_where(glance => glance.0 == now)?.1 {
      none => run(edit world, 1)
      some(5) => world.step(Wish { aim: point(100, 450), lowers_shades: true })
      some(id) => glance_at(edit world, id)
    }

    for stone in before {
      id = if stone.subject is :thing(thing) { thing } else { 5 }
      if not world.stones.has(stone.subject) { woken.push((now, id)) }
    }
  }

  woken
}

test wakings {
  // A gnome has ten seconds, whatever came before him, and a second look adds nothing.
  [(0, 0)]                                  => [(2000, 0)]
  [(0, 0), (1400, 0)]                       => [(2000, 0)]
  [(0, 2), (100, 0)]                        => [(1200, 2), (2100, 0)]
  [(0, 0), (1, 2), (2, 1)]                  => [(2000, 0), (2001, 2), (2002, 1)]
  // The oldest wakes first, so what's caught within four seconds of him waits, and nothing else
  // does.
  [(0, 0), (200, 2), (400, 3)]              => [(2000, 0), (2001, 2), (2002, 3)]
  [(0, 0), (200, 5)]                        => [(2000, 0), (2001, 5)]
  [(0, 0), (800, 2)]                        => [(2000, 0), (2001, 2)]
  [(0, 0), (801, 2)]                        => [(2000, 0), (2001, 2)]
  [(0, 0), (802, 2)]                        => [(2000, 0), (2002, 2)]
  [(0, 0), (1000, 5)]                       => [(2000, 0), (2200, 5)]
  // A fourth stone cuts him short, and the others keep the time that their rings have shown.
  [(0, 0), (200, 2), (400, 3), (1500, 4)]   => [(1500, 0), (2001, 2), (2002, 3), (2700, 4)]
  [(0, 0), (1000, 2), (1100, 3), (1500, 4)] => [(1500, 0), (2200, 2), (2300, 3), (2700, 4)]
}
