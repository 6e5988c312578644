// A robot plays each garden with the player's own controls. It pauses after every glance, and
// springs from the middle of each stone, so that a route that it manages leaves a person some room.
import ./basilisk { Stride, Wish }
import ./geometry { heading }
import ./stones { Subject }
import ./world { World }

type Move =
  | run(x: F64)
  | spring(x: F64)
  // Waits until the thing's top is at least this high and within reach, and then lands on it.
  | climb(id: Int, top: F64)
  // Petrifies the thing by way of exactly this many mirrors.
  | bounce(id: Int, mirrors: Int)

data Robot { world: World, has_flower: Bool = false, is_through: Bool = false }

fn Robot.step(edit self, wish: Wish) {
  @world.step(wish)
  @has_flower = @has_flower or @world.is_at_flower()
  @is_through = @is_through or @world.is_through_gate()
}

fn Robot.pause(edit self, ticks: Int) {
  for _ in 0..ticks { @step(Wish {}) }
}

fn Robot.go_to(edit self, x: F64, springs: Bool) -> Bool {
  for tick in 0..800 {
    gap = x - @world.him.position.x
    stride = if gap > 12.0 { Stride.right } else if gap < -12.0 { Stride.left } else { :still }
    @step(Wish { stride, springs: springs and tick == 0 })
    if @world.mishap() is not none { return false }
    if stride == :still and @world.him.is_standing() { return true }
  }

  false
}

fn Robot.glance(edit self, aim: Point) {
  @step(Wish { aim, lowers_shades: true })
  @pause(60)
}

fn Robot.climb(edit self, id: Int, top: F64) -> Bool {
  for _ in 0..120 {
    @pause(15)
    bounds = @world.pose(id).bounds
    if not (@world.him.position.y - 122.0 < bounds.top <= top) { continue }
    var trial = copy self
    trial.glance(point(bounds.center().x, bounds.top + 10.0))
    if trial.world.stones.has(:thing(id)) and trial.go_to(bounds.center().x, true) {
      self = trial
      return true
    }
  }

  false
}

// The directions in which he'd see the thing by way of this many mirrors.
fn looks_at(world: World, id: Int, mirrors: Int) -> List<Point> {
  List.filled_by(6283, i => heading(F64(i) * 0.001)).filter(look => {
    gaze = world.garden.gaze_of(basilisk.Basilisk { ..world.him, look }, world.ages)
    gaze.target == Subject.thing(id) and gaze.legs.size == mirrors + 1
  })
}

// Something may be passing in the way, so it looks a few times.
fn Robot.bounce(edit self, id: Int, mirrors: Int) -> Bool {
  for _ in 0..4 {
    @pause(100)
    looks = looks_at(@world, id, mirrors)
    look = looks.get(looks.size / 2) else continue
    @glance(@world.him.eye() + look * 100.0)
    return @world.stones.has(:thing(id))
  }

  false
}

fn Robot.make(edit self, move: Move) -> Bool {
  match move {
    :run(x) => @go_to(x, false)
    :spring(x) => @go_to(x, true)
    :climb(id, top) => @climb(id, top)
    :bounce(id, mirrors) => @bounce(id, mirrors)
  }
}

const routes: List<List<Move>> = [
  [:run(380), :climb(0, 490), :climb(1, 560), :spring(920)],
  [
    :run(285), :climb(0, 530), :climb(1, 450), :climb(2, 380), :climb(3, 300),
    :spring(700), :climb(2, 450), :run(810), :spring(1010),
  ],
  [
    :run(200), :climb(0, 510), :climb(1, 410), :climb(2, 310), :spring(430), :climb(2, 330),
    :climb(3, 260), :spring(870), :spring(1120),
  ],
  [:run(385), :climb(0, 380), :climb(1, 400), :spring(970), :bounce(2, 1)],
  [
    :run(240), :climb(0, 520), :climb(1, 420), :spring(520), :climb(2, 560), :spring(830),
    :bounce(3, 1),
  ],
  [
    :run(155), :climb(0, 520), :climb(1, 520), :climb(2, 490), :climb(3, 400), :spring(930),
    :spring(1140),
  ],
  [:run(515), :bounce(1, 1), :climb(0, 570), :bounce(2, 2), :spring(920)],
  [
    :run(205), :climb(0, 540), :spring(570), :run(640), :climb(1, 350),
    :climb(2, 300), :spring(1080), :run(1140), :bounce(3, 1),
  ],
]

fn outcome_of_route(edit robot: Robot, number: Int) -> Text {
  for i, move in routes[number] + [Move.run(all[number].gate.x)] {
    if not robot.make(move) { return "stuck at move {i}" }
  }

  if not robot.is_through { "shut out" } else if robot.has_flower { "through" } else { "no flower" }
}

test "every garden can be crossed, with its flower, and that's too leisurely for its par" {
  number = each(0..8)
  var robot = Robot { world: World(all[number]) }
  expect outcome_of_route(edit robot, number) == "through"
  expect robot.world.stones.now / 20 > all[number].par.tenths
}

test "no garden can be crossed just by running and springing from its first bank" {
  garden = all[each(0..8)]
  var robot = Robot { world: World(garden) }
  while robot.world.him.footing_ticks > 1 { robot.step(Wish { stride: :right }) }
  expect not robot.go_to(garden.gate.x, true)
}

test "no gnome can be seen without a mirror, from the start or from the gate" {
  garden = all[each(3, 4, 6, 7)]
  var world = World(garden)
  world.him = basilisk.Basilisk(each(garden.start, garden.gate))
  for id, thing in garden.things {
    if thing.kind == :gnome { expect looks_at(world, id, 0).is_empty() }
  }
}
