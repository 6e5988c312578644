// Help with aiming. A round urn spreads a gaze so widely that a gnome can be two pixels of it, so
// his eye is drawn to a thing that he only just misses. That turns his head, and never bends the
// gaze.
import ./gaze
import ./geometry { Point, Ray, heading }
import ./world { World }

// He turns by at most 1.4 degrees, in steps of this many radians.
const nudge = 0.001
const most_nudges = 24

// The spot to look at when the pointer is at `pointer`.
pub fn steadied(world: World, pointer: Point) -> Point {
  (eye, scene) = (world.him.eye(), world.garden.scene(world.ages, world.him))
  offset = pointer - eye

  // There's no help if he's already looking at something, even if that's himself.
  if gaze.follow(Ray { origin: eye, direction: offset.unit() }, scene).target is not none {
    return pointer
  }

  for count in 1..=most_nudges {
    for side in [1.0, -1.0] {
      sight = Ray { origin: eye, direction: heading(offset.angle() + side * nudge * F64(count)) }
      if gaze.follow(sight, scene).target is some(:thing(_)) { return sight.at(offset.length()) }
    }
  }

  pointer
}
