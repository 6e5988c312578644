// Help with aiming. A round urn spreads a gaze so widely that a gnome can be two pixels of it, so
// his eye is drawn to a thing that he only just misses. That turns his head, and never bends the
// gaze.
import ./gaze { Obstacle }
import ./geometry { Point, Ray }
import ./stones { Subject }
import ./world { World }

// The spot is moved sideways in steps of this share of its distance.
const nudge = 0.001
const most_nudges = 24

// What he'd see from where he is, if he looked at the spot.
pub spec fn seen_at(world: World, spot: Point) -> Subject? {
  sight = Ray { origin: world.him.eye(), direction: (spot - world.him.eye()).unit() }
  gaze.follow(sight, world.garden.scene(world.ages, world.him)).target
}

// The tangent of 1.4° is just over 0.0244. This says nothing of a pointer that's within a unit of
// his eye, or of spots that are dozens of screens away.
pub spec fn is_slight_turn(eye: Point, from: Point, to: Point) -> Bool {
  (before, after) = (from - eye, to - eye)
  is_in_range =
    eye.x.abs() <= 1e5 and eye.y.abs() <= 1e5 and from.x.abs() <= 1e5 and from.y.abs() <= 1e5
  if is_in_range and before.dot(before) >= 1.0 {
    before.perpendicular().dot(after).abs() <= 0.0244 * before.dot(after)
  } else {
    true
  }
}

// The spot to look at when the pointer is at `pointer`.
pub fn steadied(world: World, pointer: Point) -> Point {
  // It only ever turns him from nothing to a thing. So it can't save him from his reflection, or
  // show it to him.
  claim identical(result, pointer)
    or (seen_at(world, pointer) is none and seen_at(world, result) is some(:thing(_)))

  claim is_slight_turn(world.him.eye(), pointer, result)

  (eye, scene) = (world.him.eye(), world.garden.scene(world.ages, world.him))
  if target_at(pointer, eye, scene) is not none { return pointer }
  for count in 1..=most_nudges {
    for side in [1.0, -1.0] {
      spot = beside(pointer, eye, side * nudge * F64(count))
      if target_at(spot, eye, scene) is some(:thing(_)) { return spot }
    }
  }

  pointer
}

fn beside(pointer: Point, eye: Point, share: F64) -> Point {
  claim if share.abs() <= 0.0241 { is_slight_turn(eye, pointer, result) }

  pointer + (pointer - eye).perpendicular() * share
}

fn target_at(spot: Point, eye: Point, scene: [Obstacle]) -> Subject? {
  gaze.follow(Ray { origin: eye, direction: (spot - eye).unit() }, scene).target
}
