// Plays the same ticks on the page and by the rules, and looks for the rules' gaze on the canvas.
import test_tabs { BrowserTab, wait }
import ../player { aim_at, color_at, hold_for, scale_of, start_walk }
import ../rules/basilisk
import ../rules/gaze { Leg }
import ../rules/geometry { Ray, point, rect }
import ../rules/journey { Journey }
import ../rules/play { Moves }
import ../rules/presses { Presses }
import ../rules/progress { Progress }
import ../saved_games { Walk }

test "a path goes from its start by the end of each leg, and the last may leave the garden" {
  pond = gaze.Obstacle { shape: :pane(point(0, 40), point(50, 40)), role: :mirror(0) }
  seen = gaze.follow(Ray { origin: point(10, 0), direction: point(0, 1) }, [pond])
  expect path_of(point(12, 3), seen) == "M12 3L10 40L10 -1960"
}

type Across = Int where -60 <= it <= 60

test "a path has a corner at every mirror, however many there are" (across: Across) {
  mirrors = [-40.0, 40.0].map(y => gaze.Obstacle {
    shape: :pane(point(-300, y), point(300, y)),
    role: :mirror(if y < 0.0 { 0 } else { 1 }),
  })

  seen = gaze.follow(Ray { origin: Point {}, direction: point(F64(across), 40).unit() }, mirrors)
  corners = path_of(Point {}, seen).split('L').list()[1..].map(corner => {
    numbers = corner.words().list().map(word => word.to_float() else panic("it isn't a number"))
    point(numbers[0], numbers[1])
  })

  expect corners.size == seen.legs.size
  for i in 0..corners.size - 1 {
    expected = point(F64(across * (2 * i + 1)), if i % 2 == 0 { 40.0 } else { -40.0 })
    expect (corners[i] - expected).length() < 1e-6
  }
}

// The core of the beam is white, and its edges are gold or red.
fn is_blazing(tab: BrowserTab, spot: Point) -> Bool {
  color = color_at(tab, spot.x, spot.y)
  color.r == 255 and color.g > 225 and color.b > 200
}

// Spots all along the leg, except where something else may be painted over it: near him and what
// he says, in the glow at either end, or near a new stone and its dust.
fn spots_on(leg: Leg, world: World) -> List<Point> {
  length = min((leg.end() - leg.ray.origin).length(), 600.0)
  [0.1, 0.3, 0.5, 0.7, 0.9].map(share => leg.ray.at(length * share)).filter(spot => {
    offset = spot - world.him.eye()
    rect(2, 2, 1278, 718).has(spot)
      and [leg.ray.origin, leg.end()].all(end => (spot - end).length() > 40.0)
      and (offset.x.abs() > 140.0 or offset.y.abs() > 90.0)
      and world.stones.queue.all(stone => {
        (spot - world.bounds_of(stone.subject).center()).length() > 80.0
      })
  })
}

// Each has a garden, for how many frames he runs to the right, a spot to look at, and the number of
// legs.
const glances: List<(Int, Int, Point, Int)> = [
  (2, 0, point(1020, 600), 1),
  (4, 16, point(620, 650), 2),
  (5, 0, point(870, 115), 2),
  (6, 0, point(620, 620), 2),
  (7, 24, point(465, 165), 2),
  (8, 0, point(900, 100), 1),
]

test "the blaze is painted along each leg of the gaze, by a pond, an urn or a glass"
    with test_tabs {
  set_time_limit(120s)
  (garden, frames, spot, legs) = glances[each(0..6)]
  tab = start_walk(from: Walk { garden })
  var journey = Journey(Progress { garden: garden - 1 }), presses = Presses()

  // The pointer can only be on a whole pixel.
  scale = scale_of(tab, player.garden)
  pointer = point((spot.x * scale).round(), (spot.y * scale).round()) / scale
  aim_at(tab, pointer.x, pointer.y)
  if frames > 0 { hold_for(tab, "d", 50ms * frames) }
  wait(200ms)
  for count in 0..60 + 10 * frames {
    stride = if 20 <= count < 20 + 10 * frames { basilisk.Stride.right } else { :still }
    _ = play.tick(edit journey, edit presses, Moves { stride, pointer }, 0)
  }

  tab.pointer_down()
  wait(50ms)
  presses.hold("pointer", 0)
  for _ in 0..10 {
    _ = play.tick(edit journey, edit presses, Moves { pointer }, 50)
  }

  blaze = journey.world.blaze() else panic("his shades are down")
  expect blaze.legs.size == legs
    and blaze.legs.all(leg => not spots_on(leg, journey.world).is_empty())
  spots = blaze.legs.flat_map(leg => spots_on(leg, journey.world))
  expect spots.filter(it => not is_blazing(tab, it)) == []

  // The dots that are left may fall on one of the spots, but not on most of them.
  tab.pointer_up()
  wait(200ms)
  expect spots.count(it => is_blazing(tab, it)) * 2 < spots.size
}
