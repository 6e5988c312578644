// Boughs, trellises and lanterns. They're behind the garden, so neither he nor his gaze meets them.
import ../rules/garden { Garden }
import ../rules/geometry { Rect, point }
import ../rules/terrain { garden_height }
import ./backdrop { Hour }
import ./brush { Brush, Color, box, mix }
import ./dice { Dice, spaced }
import ./party

const autumn = [0xa8492f, 0xd9722f, 0xf2a93b]
const greens = [0x24523e, 0x3a7a48, 0x62a551]

pub fn draw(brush: Brush, garden: Garden, hour: Hour) {
  dim = backdrop.dimmed(brush, hour)
  if garden.things.any(thing => thing.kind == :leaf) { draw_boughs(dim, 330, 960, autumn) }
  if garden.things.any(thing => thing.kind == :apple) { draw_boughs(dim, 230, 790, greens) }

  // A wide wall that doesn't reach the ground needs something to hang from or to stand on.
  for wall in garden.walls {
    area = wall.bounds
    if area.top <= 0.0 {
      draw_boughs(dim, area.left - 240.0, area.right + 240.0, greens)
    } else if area.bottom < garden_height and area.width() > 100.0 {
      draw_trellis(brush, Rect { ..area, top: area.bottom, bottom: garden_height }, hour)
    }
  }

  if hour.dark > 0.5 {
    brush.faded(0.7, () => {
      for x in [0.0, 430.0, 860.0] {
        party.draw_lanterns(brush, point(x, 500), point(x + 430.0, 500), 36)
      }
    })

    brush.line("M430 496V720M860 496V720", hour.trees, 5)
  }
}

fn draw_trellis(brush: Brush, area: Rect, hour: Hour) {
  color = mix(hour.trees, hour.horizon, 0.25)
  height = area.height()
  brush.inside(box(area), () => brush.faded(0.45, () => {
    for x in spaced(area.left - height, area.right, 38) {
      brush.line("M{x} {area.top}l{height} {height}m0 {-height}l{-height} {height}", color, 2)
    }

    brush.line(box(area), color, 14)
  }))
}

// The boughs overhead, from which leaves or apples fall.
fn draw_boughs(brush: Brush, left: F64, right: F64, colors: [Color]) {
  var dice = Dice(11)
  for layer, color in colors {
    for x in spaced(left, right, 9) {
      share = (x - left) / (right - left)
      depth = 4.0 * share * (1.0 - share) * (95.0 - F64(layer) * 22.0)
      spot = point(x, dice.between(depth * 0.2, depth) - 18.0)
      angle = dice.between(0.3, 2.8)
      if layer == 0 { brush.disc(point(x, depth - 75.0), 52, color) }
      brush.at(spot, angle: angle, () => brush.fill("M0 0Q18-17 44 0Q18 17 0 0Z", color))
    }
  }
}
