// Where a glance goes, and what it falls on.
import ./geometry { Point, Ray, Shape }
import ./stones { Subject }

// Two mirrors that face each other could trap a gaze for ever, so it fades after this many legs.
const max_legs = 12

// A leg that meets nothing is drawn this long, which takes it out of any garden.
const far_away = 2000.0

// Each mirror has a number of its own. Scenery stops a gaze, and isn't changed by it.
pub type Role = mirror(Int) | scenery | subject(Subject)

pub data Obstacle { shape: Shape, role: Role }
pub data Hit { obstacle: Obstacle, distance: F64 }

// One straight stretch of a gaze. `source` is what it sets out from, which it can't meet, since he
// looks past his own body and no mirror curves back on itself.
pub data Leg { ray: Ray, source: Role, hit: Hit? }

pub fn Leg.end(self) -> Point { @ray.at(@hit?.distance else far_away) }
pub fn Leg.ends_on_mirror(self) -> Bool { @hit is some(hit) and hit.obstacle.role is :mirror(_) }

// The legs are what's drawn, and the target is what turns to stone.
pub data Gaze { legs: List<Leg>, target: Subject? }

// The leg ends on something in the scene besides its source, and nothing else is nearer along it.
spec fn stops_at_first(leg: Leg, scene: [Obstacle]) -> Bool {
  is_real = if leg.hit is some(hit) {
    hit.obstacle.role != leg.source and any obstacle in scene {
      identical(obstacle, hit.obstacle) and leg.ray.distance_to(obstacle.shape) == hit.distance
    }
  } else {
    true
  }

  is_real and every obstacle in scene { not cuts_short(obstacle, leg) }
}

pub spec fn cuts_short(obstacle: Obstacle, leg: Leg) -> Bool {
  obstacle.role != leg.source
    and leg.ray.distance_to(obstacle.shape) is some(distance)
    and distance < (leg.hit?.distance else F64.infinity())
}

spec fn is_reflection(before: Leg, after: Leg) -> Bool {
  before.hit is some(hit)
    and hit.obstacle.role is :mirror(_)
    and after.source == hit.obstacle.role
    and identical(after.ray, before.ray.reflected(hit.obstacle.shape, hit.distance))
}

// Follows the basilisk's line of sight from mirror to mirror.
pub fn follow(sight: Ray, scene: [Obstacle]) -> Gaze {
  claim result.legs.size >= 1 and identical(result.legs[0].ray, sight)
  claim result.legs[0].source == Role.subject(:basilisk)

  // It never passes through anything, and it turns only where a mirror reflects it.
  claim every leg in result.legs { stops_at_first(leg, scene) }
  claim every i in 1..result.legs.size { is_reflection(result.legs[i - 1], result.legs[i]) }

  // It goes on until it meets something that isn't a mirror, which is all that it affects.
  claim result.legs.size == 12 or not result.legs[result.legs.size - 1].ends_on_mirror()
  claim every subject: Subject {
    (result.target == subject)
      == (result.legs[result.legs.size - 1].hit?.obstacle.role == Role.subject(subject))
  }

  var legs = List<Leg>()
  var leg = cast(sight, :subject(:basilisk), scene)
  loop {
    legs.push(leg)
    hit = leg.hit else break
    match hit.obstacle.role {
      :subject(subject) => return Gaze { legs, target: subject }
      :scenery => break
      :mirror(_) => if legs.size == max_legs { break }
    }

    leg = cast(leg.ray.reflected(hit.obstacle.shape, hit.distance), hit.obstacle.role, scene)
  }

  Gaze { legs, target: none }
}

fn cast(ray: Ray, source: Role, scene: [Obstacle]) -> Leg {
  claim identical(result.ray, ray) and result.source == source and stops_at_first(result, scene)

  var hit: Hit? = none
  for obstacle in scene {
    if obstacle.role == source { continue }
    distance = ray.distance_to(obstacle.shape) else continue
    if distance < (hit?.distance else F64.infinity()) { hit = Hit { obstacle, distance } }
  }

  Leg { ray, source, hit }
}
