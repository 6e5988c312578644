// Walks along the gaze in the real gardens, and asks what's at each spot. That goes by the garden's
// plan, so it shares neither the scene nor the rays' geometry with the code that it checks.
import random
import ./basilisk { Basilisk, Wish }
import ./garden { Garden, Mirror }
import ./gardens
import ./gaze { Leg }
import ./geometry { Point, Rect, heading, point, rect }
import ./stones { Subject }
import ./things { Thing }
import ./world { World }

// More than rounding could account for, and far less than a pixel.
const hair = 0.001

fn is_within(spot: Point, area: Rect, margin: F64) -> Bool {
  area.left - margin < spot.x < area.right + margin
    and area.top - margin < spot.y < area.bottom + margin
}

fn is_in_him(him: Basilisk, spot: Point, margin: F64) -> Bool {
  is_within(spot, him.bounds(), margin)
    or him.tail.coils().any(((center, radius)) => (spot - center).length() < radius + margin)
}

fn scenery_of(world: World) -> List<Rect> {
  world.garden.walls.map(wall => wall.bounds) + world.garden.brambles
}

fn things_in_view(world: World) -> List<Rect> {
  all = List.filled_by(world.ages.size, id => world.pose(id).bounds)
  all.filter(box => box.right > 0.0 and box.left < 1280.0 and box.bottom > 0.0 and box.top < 720.0)
}

// How far the spot is in front of the mirror, or behind it if that's negative. It's none if the
// spot is off to one side.
fn height_over(mirror: Mirror, spot: Point) -> F64? {
  match mirror {
    :pond(left, right, level) => if left <= spot.x <= right { level - spot.y } else { none }
    :urn(center, radius) => (spot - center).length() - radius
    :glass(from, to) => {
      if (spot - from).dot(to - from) < 0.0 or (spot - to).dot(from - to) < 0.0 { return none }
      (spot - from).dot((to - from).perpendicular().unit())
    }
  }
}

fn goes_through(mirror: Mirror, from: Point, to: Point) -> Bool {
  (some(before), some(after)) =
    (height_over(mirror, from), height_over(mirror, to)) else return false

  // He can stand in an urn, and look out of it.
  (before > hair and after < -hair)
    or (before < -hair and after > hair and mirror is not :urn(_, _))
}

fn expect_clear(world: World, leg: Leg, is_first: Bool) {
  (start, length) = (leg.ray.origin, (leg.end() - leg.ray.origin).length())
  if length == 0.0 { return }
  solids = scenery_of(world) + things_in_view(world)
  spots = List.filled_by(401, i => start + (leg.end() - start) * (F64(i) / 400.0))
  expect spots.first_where(spot => solids.any(solid => is_within(spot, solid, -hair))) is none
  expect is_first or not spots.any(spot => is_in_him(world.him, spot, -hair))
  for i in 1..spots.size {
    expect not world.garden.mirrors.any(mirror => goes_through(mirror, spots[i - 1], spots[i]))
  }
}

// Just before and just after a bounce, the gaze is at the same height over the mirror, and it has
// gone on along it and not back.
fn expect_bounce(world: World, before: Leg, after: Leg) {
  spot = before.end()
  mirror = world.garden.mirrors.first_where(it => (height_over(it, spot) else 1.0).abs() < hair)
    else panic("it turned where there's no mirror")

  along = match mirror {
    :pond(_, _, _) => point(1, 0)
    :urn(center, _) => (spot - center).perpendicular().unit()
    :glass(from, to) => (to - from).unit()
  }

  (coming, going, across) = (before.ray.direction, after.ray.direction, along.perpendicular())
  expect after.ray.origin == spot
  expect going.dot(along).is_near(coming.dot(along), 1e-6)
  expect going.dot(across).is_near(-coming.dot(across), 1e-6)
}

fn expect_true_gaze(world: World) {
  seen = world.gaze()
  expect seen.legs[0].ray.origin == world.him.position - point(0, 58)
  for i, leg in seen.legs {
    expect_clear(world, leg, i == 0)
    if i > 0 { expect_bounce(world, seen.legs[i - 1], leg) }
  }

  end = seen.legs[seen.legs.size - 1].end()
  match seen.target {
    some(:basilisk) => expect seen.legs.size > 1 and is_in_him(world.him, end, hair)
    some(:thing(id)) => expect is_within(end, world.pose(id).bounds, hair)
    none => {
      is_on_scenery = scenery_of(world).any(solid => is_within(end, solid, hair))
      expect is_on_scenery or seen.legs.size == 12 or not rect(0, 0, 1280, 720).has(end)
    }
  }
}

test "wherever he stands and looks, the gaze goes by the mirrors to the first thing in its way" (
  seed: u32,
) {
  set_time_limit(120s)
  var dice = random.new(seed)
  for plan in gardens.all {
    things = plan.things.map(thing => Thing { ..thing, phase: dice.float() })
    var world = World(Garden { ..plan, things })
    world.him = Basilisk(point(18.0 + 1244.0 * dice.float(), 72.0 + 560.0 * dice.float()))

    // Most directions miss the smaller mirrors, so he looks at each of those as well.
    aims = plan.mirrors.map(mirror => match mirror {
      :pond(left, right, level) => point(left + (right - left) * dice.float(), level)
      :urn(center, radius) => center + heading(dice.float() * 6.3) * radius
      :glass(from, to) => from + (to - from) * dice.float()
    })

    for look in aims.map(aim => (aim - world.him.eye()).unit()) + [heading(dice.float() * 6.3)] {
      world.him.look = look
      expect_true_gaze(world)
    }
  }
}

fn in_the_orchard_at(x: F64) -> World {
  var world = World(gardens.all[4])
  world.him = Basilisk(point(x, 600))
  world
}

test "he slithers through the orchard's standing urn" {
  var world = in_the_orchard_at(900)
  for _ in 0..200 { world.step(Wish { stride: :right }) }
  expect world.him.position.x > 1100.0 and world.him.position.y == 600.0
}

// The urn's belly reaches from 964 to 1056, at the height of his eye.
test "the standing urn reflects his gaze only while his eye is outside it" {
  for x in [963, 965, 1010, 1011, 1055, 1057] {
    var world = in_the_orchard_at(F64(x))
    bounces = List.filled_by(360, degrees => heading(F64(degrees).to_radians())).count(look => {
      seen = world.garden.gaze_of(Basilisk { ..world.him, look }, world.ages)
      seen.legs[0].hit?.obstacle.role == gaze.Role.mirror(1)
    })

    expect (bounces > 0) == (x < 964 or x > 1056)
  }
}

test "a gaze that leaves the standing urn is reflected by it on the way back" {
  var world = in_the_orchard_at(1010)
  world.step(Wish { aim: point(900, 115) })
  roles = world.gaze().legs[..2].map(leg => leg.hit?.obstacle.role)
  expect roles == [some(:mirror(0)), some(:mirror(1))]
}

test "a glance at the spot where his tail dips into a pond catches him" {
  var world = World(gardens.all[0])
  world.him = Basilisk(point(870, 590))
  for _ in 0..59 { world.step(Wish {}) }
  world.step(Wish { aim: point(829, 630), lowers_shades: true })
  expect world.stones.has(:basilisk)
}
