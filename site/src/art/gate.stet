// The way out of each garden, and the flower that he can pick on his way there.
import ../rules/geometry { Point, heading, point }
import ../rules/world { World }
import ./brush { Brush, Color, gold, ink, oval }
import ./dice { spaced }

// The flowers' colors, in the order of their gardens.
pub const petals = [0xff7eb0, 0xffffff, 0xff8a3c, 0x7fb4ff, 0xfff06a, 0xff5a5f, 0xc79bff, 0x7ff0dc]

const iron = 0x6f6890

// `openness` runs from 0 when it's shut to 1 when it's wide open.
pub fn draw(brush: Brush, openness: F64) {
  brush.glow(point(0, -55), 110, gold, 0.75 * openness)
  brush.faded(0.65 * openness, () => brush.fill("M-38 0V-86a38 38 0 0 1 76 0V0Z", 0xfff3c2))
  for is_flipped in [false, true] {
    brush.at(Point {}, is_flipped: is_flipped, () => {
      gap = 12.0 - 9.5 * openness
      for bar in 1..=3 {
        brush.line("M{gap * F64(bar) - 37.0}-3V{-80 - bar * 7}", iron, 3.5)
      }

      brush.line("M-37-18h{gap * 3.0}M-37-72h{gap * 3.0}", iron, 3.5)
    })
  }

  brush.faded(1.0 - openness * 3.0, () => {
    brush.line("M-6-52v-6a6 6 0 0 1 12 0v6", gold, 3.5)
    brush.shape("M-11-52H11V-34H-11Z", 0xe8413c)
  })

  draw_arch(brush)
}

fn draw_arch(brush: Brush) {
  arch = "M-41-2V-86a41 41 0 0 1 82 0V-2"
  brush.line(arch, ink, 11)
  brush.line(arch, 0xfff6e2, 7)
  for i in 0..=12 {
    spot = point(0, -86) + heading(F64(i) * -0.262) * 43.0
    brush.disc(spot, 8, if i % 2 == 0 { 0x3b8549 } else { 0x5fae55 })
  }

  for i in 0..=6 {
    brush.disc(point(0, -87) + heading(F64(i) * -0.524) * 44.0, 4, 0xffa8cb)
  }

  brush.shape("M-30-152H24L36-141L24-130H-30Z", 0xfff6e2)
  brush.write("Party", point(0, -136), "italic bold 16px", ink)
}

// A gnome's rope to the gate is taut while he's awake, and sags while he's stone.
pub fn draw_ropes(brush: Brush, world: World) {
  latch = world.garden.gate - point(0, 50)
  for id, thing in world.garden.things {
    if thing.kind != :gnome { continue }
    hand = world.pose(id).bounds.center() + point(0, 14)
    is_slack = world.stones.has(:thing(id))
    brush.faded(if is_slack { 0.35 } else { 0.75 }, () => {
      draw_rope(brush, hand, latch, if is_slack { 90.0 } else { 22.0 })
    })
  }
}

// It's hung with pennants, so that it can't be mistaken for a gaze.
fn draw_rope(brush: Brush, from: Point, to: Point, sag: F64) {
  pull = (from + to) / 2.0 + point(0, sag * 2.0)
  brush.line("M{from.x} {from.y}Q{pull.x} {pull.y} {to.x} {to.y}", 0x9a6a48, 2)
  for share in spaced(0, 1, 46.0 / (to - from).length()) {
    knot = from + (to - from) * share + point(0, sag * 4.0 * share * (1.0 - share))
    brush.fill("M{knot.x - 5.0} {knot.y}h10l-5 12Z", 0xe8413c)
  }
}

pub fn draw_flower(brush: Brush, color: Color) {
  brush.line("M0 0Q-3 16 1 30", ink, 6)
  brush.line("M0 0Q-3 16 1 30", 0x6dbb4f, 3)
  for petal in 0..6 {
    brush.at(Point {}, angle: F64(petal) * 1.047, () => brush.shape(oval(10, 0, 7.5, 5.5), color))
  }

  brush.shape(oval(0, 0, 5.5, 5.5), gold)
}
