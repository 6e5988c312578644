fn ray_from(x: F64, y: F64, toward: Point) -> Ray {
  Ray { origin: point(x, y), direction: toward.unit() }
}

fn is_near(a: Point, b: Point) -> Bool { (a - b).length() < 1e-9 }

test "a ray meets the near side of a block, and misses one that's behind or beside it" {
  block = Shape.block(rect(30, 30, 60, 50))
  expect ray_from(0, 40, point(1, 0)).distance_to(block) == 30.0
  expect ray_from(40, 90, point(0, -1)).distance_to(block) == 40.0
  expect ray_from(0, 0, point(3, 4)).distance_to(block) == 50.0
  expect ray_from(40, 40, point(1, 0)).distance_to(block) == 0.0
  expect ray_from(0, 40, point(-1, 0)).distance_to(block) is none
  expect ray_from(0, 20, point(1, 0)).distance_to(block) is none
  expect ray_from(0, 0, point(1, 2)).distance_to(block) is none
}

test "a ray meets the near side of a disc" {
  disc = Shape.disc(point(100, 0), 5)
  expect ray_from(0, 0, point(1, 0)).distance_to(disc) == 95.0
  expect ray_from(0, 3, point(1, 0)).distance_to(disc) == 96.0
  expect ray_from(0, 6, point(1, 0)).distance_to(disc) is none
  expect ray_from(0, 0, point(-1, 0)).distance_to(disc) is none
}

test "a ray that starts on a dome's very edge meets it only if it's heading in" {
  dome = Shape.dome(point(10, 0), 10)
  expect ray_from(0, 0, point(1, 1)).distance_to(dome) == 0.0
  expect ray_from(0, 0, point(-1, 1)).distance_to(dome) is none
}

test "a ray meets either face of a pane, but only between its ends" {
  pane = Shape.pane(point(0, 40), point(50, 40))
  expect ray_from(0, 0, point(3, 4)).distance_to(pane) == 50.0
  expect ray_from(10, 60, point(0, -1)).distance_to(pane) == 20.0
  expect ray_from(30, 0, point(3, 4)).distance_to(pane) is none
  expect ray_from(0, 0, point(1, 0)).distance_to(pane) is none
}

test "a reflection leaves at the angle at which it came" {
  off_pane = ray_from(0, 0, point(3, 4)).reflected(:pane(point(0, 40), point(50, 40)), 50)
  expect is_near(off_pane.origin, point(30, 40)) and is_near(off_pane.direction, point(0.6, -0.8))

  off_block = ray_from(0, 0, point(3, 4)).reflected(:block(rect(30, 30, 60, 50)), 50)
  expect is_near(off_block.direction, point(-0.6, 0.8))

  disc = Shape.disc(point(100, 0), 5)
  expect is_near(ray_from(0, 0, point(1, 0)).reflected(disc, 95).direction, point(-1, 0))
  expect is_near(ray_from(0, 3, point(1, 0)).reflected(disc, 96).direction, point(-0.28, 0.96))
}

// Whole numbers from a small range often line up exactly, with an edge, a corner or a tangent.
type Coordinate = Int where -12 <= it <= 12
type Extent = Int where 1 <= it <= 12
type Quarters = Int where 0 <= it <= 4
type Form = block | disc | dome | pane

data Spot { x: Coordinate, y: Coordinate }
data Figure { form: Form, at: Spot, across: Extent, down: Extent, leans_left: Bool }

// A tangent's distance is only good to the square root of the rounding error.
const hair = 1e-5

fn Spot.point(self) -> Point { point(F64(@x), F64(@y)) * 10.0 }

fn Figure.shape(self) -> Shape {
  (at, across, down) = (@at.point(), F64(@across) * 10.0, F64(@down) * 10.0)
  match @form {
    :block => :block(rect(at.x, at.y, at.x + across, at.y + down))
    :disc => :disc(at, across)
    :dome => :dome(at, across)
    :pane => :pane(at, at + point(if @leans_left { 10.0 - across } else { across }, down))
  }
}

// How far the spot is from the shape, which is negative inside it.
fn clearance(shape: Shape, spot: Point) -> F64 {
  match shape {
    :block(block) => {
      max(
        max(block.left - spot.x, spot.x - block.right),
        max(block.top - spot.y, spot.y - block.bottom),
      )
    }
    :disc(center, radius) | :dome(center, radius) =>
      (spot.x - center.x).hypot(spot.y - center.y) - radius
    :pane(from, to) => {
      share = ((spot - from).dot(to - from) / (to - from).dot(to - from)).clamp(0, 1)
      (from + (to - from) * share - spot).length()
    }
  }
}

// A spot in the shape that's clear of its edges and its ends.
fn spot_in(shape: Shape, first: Quarters, second: Quarters) -> Point {
  (one, other) = (0.01 + 0.245 * F64(first), 0.01 + 0.245 * F64(second))
  match shape {
    :block(block) => point(block.left + block.width() * one, block.top + block.height() * other)
    :disc(center, radius) | :dome(center, radius) => center + heading(one * 6.0) * (radius * other)
    :pane(from, to) => from + (to - from) * one
  }
}

test "a ray stops on a shape's edge, and is never inside it before that" (
  figure: Figure,
  from: Spot,
  toward: Spot,
) {
  (shape, ray) = (figure.shape(), Ray { origin: from.point(), direction: toward.point().unit() })
  distance = ray.distance_to(shape)
  if clearance(shape, ray.origin) < 0.0 {
    expect distance == (if figure.form == :dome { none } else { some(0.0) })
    return
  }

  if distance is some(found) { expect clearance(shape, ray.at(found)).abs() < hair }
  for step in 0..=500 {
    expect clearance(shape, ray.at((distance else 500.0) * F64(step) / 500.0)) > -hair
  }
}

test "a ray that's aimed at any part of a shape meets it, there or sooner" (
  figure: Figure,
  from: Spot,
  first: Quarters,
  second: Quarters,
) {
  // This is off the grid, so it's never on an edge or in line with a pane.
  (shape, origin) = (figure.shape(), from.point() + point(0.37, 0.113))
  if clearance(shape, origin) < 0.0 { return }
  offset = spot_in(shape, first, second) - origin
  distance = Ray { origin, direction: offset.unit() }.distance_to(shape) else F64.infinity()
  expect distance <= offset.length() + hair
  expect Ray { origin, direction: offset.unit() * -1.0 }.distance_to(shape) is none
}

test "a reflection is the shortest way by the mirror, and can be followed back" (
  figure: Figure,
  from: Spot,
  first: Quarters,
  second: Quarters,
) {
  (shape, origin) = (figure.shape(), from.point() + point(0.37, 0.113))
  if figure.form is :block | :disc or clearance(shape, origin) < 0.0 { return }
  ray = Ray { origin, direction: (spot_in(shape, first, second) - origin).unit() }
  distance = ray.distance_to(shape) else panic("it was aimed at the shape")
  bounced = ray.reflected(shape, distance)
  expect bounced.direction.length().is_near(1, 1e-9)

  // Going straight on would be as short, so it has to end up on the side that it came from.
  end = bounced.at(50)
  straight = Ray { origin, direction: (end - origin).unit() }.distance_to(shape) else F64.infinity()
  expect straight > (end - origin).length() - hair
  for step in 0..=200 {
    other = spot_on(shape, F64(step) / 200.0)
    expect (other - origin).length() + (end - other).length() > distance + 50.0 - hair
  }

  back = Ray { origin: end, direction: bounced.direction * -1.0 }
  expect (back.distance_to(shape) else 0.0).is_near(50, hair)
  expect (back.reflected(shape, 50).at(distance) - origin).length() < hair
}

fn spot_on(mirror: Shape, share: F64) -> Point {
  match mirror {
    :dome(center, radius) => center + heading(share * 6.3) * radius
    :pane(from, to) => from + (to - from) * share
    else => panic("it isn't a mirror")
  }
}
