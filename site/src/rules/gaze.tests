import ./geometry { Rect, point }

const himself = Obstacle { shape: square_at(0, 0), role: :subject(:basilisk) }
const pond = Obstacle { shape: :pane(point(-500, 100), point(500, 100)), role: :mirror(0) }

fn square_at(x: F64, y: F64) -> Shape { :block(Rect.around(point(x, y), 20, 20)) }

fn thing_at(id: Int, x: F64, y: F64) -> Obstacle {
  Obstacle { shape: square_at(x, y), role: :subject(:thing(id)) }
}

fn look(x: F64, y: F64, scene: [Obstacle]) -> Gaze {
  follow(Ray { origin: Point {}, direction: point(x, y).unit() }, scene)
}

test "only the nearer of two things is affected, whichever is listed first" {
  (near, far) = (thing_at(0, 100, 0), thing_at(1, 200, 0))
  expect look(1, 0, [himself, near, far]).target == Subject.thing(0)
  expect look(1, 0, [far, near, himself]).target == Subject.thing(0)
}

test "a hedge shields what's behind it" {
  hedge = Obstacle { shape: square_at(50, 0), role: :scenery }
  gaze = look(1, 0, [thing_at(0, 100, 0), hedge])
  expect gaze.target is none
  expect gaze.legs.map(leg => leg.end()) == [point(40, 0)]
}

test "a pond bounces the gaze under a hedge" {
  hedge = Obstacle { shape: square_at(75, 0), role: :scenery }
  gaze = look(3, 4, [himself, pond, hedge, thing_at(0, 150, 0)])
  expect gaze.target == Subject.thing(0)
  expect gaze.legs.map(leg => leg.end()) == [point(75, 100), point(142.5, 10)]
}

test "a pond or an urn that he looks straight at sends the gaze back to him" {
  urn = Obstacle { shape: :disc(point(200, 0), 40), role: :mirror(1) }
  expect look(0, 1, [himself, pond, urn]).target == Subject.basilisk
  expect look(1, 0, [himself, pond, urn]).target == Subject.basilisk
  expect look(10, -1, [himself, pond, urn]).target is none
}

test "a gaze that's trapped between two mirrors fades out" {
  ceiling = Obstacle { shape: :pane(point(-500, -100), point(500, -100)), role: :mirror(1) }
  gaze = look(0, 1, [pond, ceiling])
  expect gaze.legs.size == 12 and gaze.target is none
}
