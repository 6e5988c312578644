const lawn = rect(0, 600, 600, 720)

fn run(edit him: Basilisk, ticks: Int, wish: Wish, terrain: Terrain) {
  for _ in 0..ticks { him.step(wish, terrain) }
}

test "he springs about 130 units high, and can't spring again until he lands" {
  var him = Basilisk(point(200, 600)), highest = 600.0
  for _ in 0..150 {
    him.step(Wish { springs: true }, Terrain { walls: [lawn] })
    highest = min(highest, him.position.y)
  }

  expect highest.is_near(470, 1)
}

test "a wall stops him from either side, and so does the garden's edge" {
  terrain = Terrain { walls: [lawn, rect(300, 400, 340, 600)] }
  var him = Basilisk(point(200, 600))
  run(edit him, 200, Wish { stride: :right }, terrain)
  expect him.position == point(282, 600)
  run(edit him, 400, Wish { stride: :left }, terrain)
  expect him.position == point(18, 600)
  him = Basilisk(point(400, 600))
  run(edit him, 200, Wish { stride: :left }, terrain)
  expect him.position == point(358, 600)
}

test "he springs up through a ledge and lands on it, but bumps his head on a wall" {
  overhead = rect(150, 490, 250, 510)
  for (terrain, rest) in [
    (Terrain { walls: [lawn], ledges: [overhead] }, 490.0),
    (Terrain { walls: [lawn, overhead] }, 600.0),
  ] {
    var him = Basilisk(point(200, 600))
    him.step(Wish { springs: true }, terrain)
    run(edit him, 200, Wish {}, terrain)
    expect him.is_standing() and him.position.y == rest
  }
}

test "a spring that's a moment late still works, and one that's much later doesn't" {
  terrain = Terrain { walls: [lawn] }
  delay = each(10, 40)
  var him = Basilisk(point(590, 600))
  while him.is_standing() { him.step(Wish { stride: :right }, terrain) }
  run(edit him, delay, Wish {}, terrain)
  him.step(Wish { springs: true }, terrain)
  expect (him.velocity.y < 0.0) == (delay == 10)
}

test "he never ends up inside a wall, and his tail never comes apart" (
  moves: List<(Stride, Bool)>,
) {
  walls: List<Rect> = [rect(0, 600, 1280, 720), rect(260, 520, 320, 600), rect(90, 440, 170, 500)]
  var him = Basilisk(point(200, 600))
  for (stride, springs) in moves {
    for _ in 0..23 {
      him.step(Wish { stride, springs }, Terrain { walls })
      expect not walls.any(wall => wall.overlaps(him.bounds()))
    }

    links = him.tail.links
    for i in 1..links.size { expect (links[i] - links[i - 1]).length() < 13.0 }
  }
}
