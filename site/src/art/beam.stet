// His line of sight. It's dotted while his shades are up, and blazes when they're down.
import browser
import ../rules/gaze { Gaze }
import ../rules/geometry { Point }
import ../rules/stones { Subject }
import ../rules/world { World }
import ./brush { Brush, gold, ink, oval, white }

const danger = 0xff3d55

pub fn draw(brush: Brush, world: World, seconds: F64) {
  // What's painted blazing is the world's blaze, from his eye, and never ends on anything awake.
  claim before draw_blaze(_, eye, shown, _) {
    identical(some(shown), world.blaze()) and identical(eye, world.him.eye())
  }

  claim before draw_blaze(_, _, shown, _) {
    if shown.target is some(subject) { world.stones.has(subject) }
  }

  // The dotted line is his gaze, and one or the other is always painted.
  claim before draw_dots(_, shown, _) { identical(shown, world.gaze()) }
  claim if world.blaze() is none { draw_dots called } else { draw_blaze called }

  blaze = world.blaze() else return draw_dots(brush, world.gaze(), seconds)

  // When he has caught himself, that glance lingers to show how it happened.
  if world.stones.share_left(:basilisk) is some(share) {
    brush.faded(share * 2.0 - 0.8, () => draw_blaze(brush, world.him.eye(), blaze, seconds))
  } else {
    draw_blaze(brush, world.him.eye(), blaze, seconds)
  }
}

fn path_of(start: Point, gaze: Gaze) -> Text {
  "M{start.x} {start.y}" + gaze.legs.map(leg => "L{leg.end().x} {leg.end().y}").join("")
}

// It starts from where his eye is now, since he may have moved since the glance.
fn draw_blaze(brush: Brush, eye: Point, gaze: Gaze, seconds: F64) {
  (path, flicker) = (path_of(eye, gaze), (seconds * 40.0).sin())
  color = if gaze.target == Subject.basilisk { danger } else { gold }
  brush.faded(0.25, () => brush.line(path, color, 17.0 + 2.0 * flicker))
  brush.line(path, color, 7)
  brush.line(path, white, 3)
  for leg in gaze.legs {
    brush.glow(leg.end(), 34.0 + 4.0 * flicker, color, 0.9)
    brush.disc(leg.end(), 6, white)
  }
}

fn draw_dots(brush: Brush, gaze: Gaze, seconds: F64) {
  color = match gaze.target {
    none => white
    some(:basilisk) => danger
    some(:thing(_)) => gold
  }

  path = path_of(gaze.legs[0].ray.origin, gaze)
  brush.faded(if gaze.target is none { 0.65 } else { 1.0 }, () => {
    brush.pen.set_line_dash([0.1, 12.0])
    brush.pen.line_dash_offset = -seconds * 26.0
    brush.faded(0.55, () => brush.line(path, ink, 6))
    brush.line(path, color, 4)
  })

  if gaze.target is none { return }
  end = gaze.legs[gaze.legs.size - 1].end()
  brush.line(oval(end.x, end.y, 9, 9), ink, 5.5)
  brush.line(oval(end.x, end.y, 9, 9), color, 3)
}
