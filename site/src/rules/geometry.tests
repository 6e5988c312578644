fn ray_from(x: F64, y: F64, toward: Point) -> Ray {
  Ray { origin: point(x, y), direction: toward.unit() }
}

fn is_near(a: Point, b: Point) -> Bool { (a - b).length() < 1e-9 }

test "a ray meets the near side of a block, and misses one that's behind or beside it" {
  block = Shape.block(rect(30, 30, 60, 50))
  expect ray_from(0, 40, point(1, 0)).distance_to(block) == 30.0
  expect ray_from(40, 90, point(0, -1)).distance_to(block) == 40.0
  expect ray_from(0, 0, point(3, 4)).distance_to(block) == 50.0
  expect ray_from(40, 40, point(1, 0)).distance_to(block) == 0.0
  expect ray_from(0, 40, point(-1, 0)).distance_to(block) is none
  expect ray_from(0, 20, point(1, 0)).distance_to(block) is none
  expect ray_from(0, 0, point(1, 2)).distance_to(block) is none
}

test "a ray meets the near side of a disc" {
  disc = Shape.disc(point(100, 0), 5)
  expect ray_from(0, 0, point(1, 0)).distance_to(disc) == 95.0
  expect ray_from(0, 3, point(1, 0)).distance_to(disc) == 96.0
  expect ray_from(0, 6, point(1, 0)).distance_to(disc) is none
  expect ray_from(0, 0, point(-1, 0)).distance_to(disc) is none
}

test "a ray meets either face of a pane, but only between its ends" {
  pane = Shape.pane(point(0, 40), point(50, 40))
  expect ray_from(0, 0, point(3, 4)).distance_to(pane) == 50.0
  expect ray_from(10, 60, point(0, -1)).distance_to(pane) == 20.0
  expect ray_from(30, 0, point(3, 4)).distance_to(pane) is none
  expect ray_from(0, 0, point(1, 0)).distance_to(pane) is none
}

test "a reflection leaves at the angle at which it came" {
  off_pane = ray_from(0, 0, point(3, 4)).reflected(:pane(point(0, 40), point(50, 40)), 50)
  expect is_near(off_pane.origin, point(30, 40)) and is_near(off_pane.direction, point(0.6, -0.8))

  off_block = ray_from(0, 0, point(3, 4)).reflected(:block(rect(30, 30, 60, 50)), 50)
  expect is_near(off_block.direction, point(-0.6, 0.8))

  disc = Shape.disc(point(100, 0), 5)
  expect is_near(ray_from(0, 0, point(1, 0)).reflected(disc, 95).direction, point(-1, 0))
  expect is_near(ray_from(0, 3, point(1, 0)).reflected(disc, 96).direction, point(-0.28, 0.96))
}
