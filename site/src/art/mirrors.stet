// Ponds, urns and looking glasses. Each is drawn on just the line or the circle that reflects.
import ../rules/garden { Garden }
import ../rules/geometry { Point, Rect, point, rect }
import ../rules/terrain { garden_height }
import ./backdrop { Hour }
import ./brush { Brush, box, gold, ink, mix, oval, white }
import ./dice { Dice, spaced }

pub fn draw(brush: Brush, garden: Garden, hour: Hour, seconds: F64) {
  for mirror in garden.mirrors {
    match mirror {
      :pond(left, right, level) => {
        draw_pond(brush, rect(left, level, right, garden_height), hour, seconds)
      }
      :urn(center, radius) => {
        is_standing = garden.walls.any(wall => wall.bounds.has(center + point(0, radius + 20.0)))
        brush.at(center, scale: radius / 50.0, () => draw_urn(brush, hour, is_standing))
      }
      :glass(from, to) => draw_glass(brush, from, to, seconds)
    }
  }
}

fn draw_pond(brush: Brush, water: Rect, hour: Hour, seconds: F64) {
  brush.wash(water, [mix(0x7fdbe6, hour.sky, 0.35), mix(0x2a86b0, hour.zenith, 0.3), 0x1b4479])
  var dice = Dice(2)
  for x in spaced(water.left + 40.0, water.right - 40.0, 26) {
    (depth, phase) = (dice.between(8, 62), dice.between(0, 6))
    middle = point(x + 9.0 * (seconds * 0.7 + phase).sin(), water.top + depth)
    brush.faded(0.2 + 0.2 * (seconds * 1.3 + phase * 2.0).sin(), () => {
      brush.segment(middle - point(15, 0), middle + point(15, 0), white, 2)
    })
  }

  brush.line("M{water.left} {water.top + 1.0}H{water.right}", 0xf0fdff, 3)
  for x in [water.left + 42.0, water.right - 50.0] {
    brush.at(point(x, water.top + 24.0 + (seconds + x).sin()), () => {
      brush.fill(oval(0, 0, 25, 6), 0x4ba35c)
      brush.fill("M0 0Q-13 0-14-10L-6-7L-5-15L0-10L5-15L6-7L14-10Q13 0 0 0Z", 0xffc9de)
    })
  }
}

// The belly is a circle with a radius of 50 around the origin.
fn draw_urn(brush: Brush, hour: Hour, is_standing: Bool) {
  if is_standing {
    brush.shape("M-12 46L-27 63H27L12 46Z", 0xd99b32)
  } else {
    brush.line("M-28-60L0-100L28-60M0-100V-300", 0x4a3c42, 2)
  }

  handles = "M-24-52C-56-66-66-38-45-22M24-52C56-66 66-38 45-22"
  brush.line(handles, ink, 7)
  brush.line(handles, gold, 3.5)
  brush.shape("M-20-44Q-19-54-31-61H31Q19-54 20-44Z", gold)
  belly = oval(0, 0, 50, 50)
  brush.inside(belly, () => {
    brush.wash(rect(-50, -50, 50, 20), [0xf3bb45, mix(0xfff7d6, hour.sky, 0.2), 0xfffbe8])
    brush.fill("M-50-2Q0 26 50-2V50H-50Z", 0xb0742a)
    brush.fill("M-50 6Q0 48 50 6V50H-50Z", 0xe2a23a)
    brush.fill("M-50 16Q0 68 50 16V50H-50Z", 0xffdd7d)
  })

  brush.line(belly, ink, 2)
  brush.line("M-38-12A40 40 0 0 1-16-36", white, 6)
  brush.fill("M24-36l3 10l10 3l-10 3l-3 10l-3-10l-10-3l10-3Z", white)
}

fn draw_glass(brush: Brush, from: Point, to: Point, seconds: F64) {
  for end in [from, to] { brush.segment(end, point(end.x, 0), 0x8c84a8, 1.5) }
  brush.glow((from + to) / 2.0, 90, 0xcff3ff, 0.25)
  brush.segment(from, to, ink, 12)
  brush.segment(from, to, 0xaee6fa, 8)
  glint = 0.42 + 0.36 * (seconds * 1.2).sin()
  brush.segment(from + (to - from) * glint, from + (to - from) * (glint + 0.16), white, 5)
  for end in [from, to] { brush.shape(oval(end.x, end.y, 8, 8), gold) }
}
