// The party. Everyone there has thought to bring sunglasses. Each guest stands on the origin.
import ../rules/geometry { Point, point }
import ./brush { Brush, Color, gold, ink, oval, white }
import ./dice { spaced }
import ./hero

const lantern_colors = [0xffd257, 0xff8fb1, 0x8fe6d8, 0xffa85c]

pub fn draw_lanterns(brush: Brush, from: Point, to: Point, sag: F64) {
  pull = (from + to) / 2.0 + point(0, sag * 2.0)
  brush.line("M{from.x} {from.y}Q{pull.x} {pull.y} {to.x} {to.y}", ink, 1.5)
  for i, x in spaced(from.x + 30.0, to.x - 30.0, 52) {
    share = (x - from.x) / (to.x - from.x)
    spot = from + (to - from) * share + point(0, sag * 4.0 * share * (1.0 - share) + 7.0)
    color = lantern_colors[i % lantern_colors.size]
    brush.glow(spot, 34, color, 0.55)
    brush.disc(spot, 7, color)
    brush.disc(spot, 3.5, 0xfffbe8)
  }
}

fn draw_hat(brush: Brush, spot: Point, color: Color) {
  brush.at(spot, angle: -0.2, () => {
    brush.shape("M-8 0L0-22L8 0Q0 4-8 0Z", color)
    brush.shape(oval(0, -23, 3, 3), white)
  })
}

// The hostess is a gorgon, so she quite understands.
pub fn draw_hostess(brush: Brush) {
  arms = "M4-52Q22-46 29-66M-5-52Q-24-44-11-35"
  brush.line(arms, ink, 8)
  brush.line(arms, 0xb5e6b0, 4.5)
  brush.shape("M-8-58H8Q6-40 24-2Q0 4-24-2Q-6-40-8-58Z", 0x8f66e8)
  brush.line("M-8-39H8M-19-9Q0-4 19-9", gold, 2.5)
  for snake in 0..7 {
    brush.at(point(0, -72), angle: F64(snake - 3) * 0.6, () => {
      brush.line("M0-12q-7-6 0-10t0-9", ink, 8)
      brush.line("M0-12q-7-6 0-10t0-9", 0x35a070, 4.5)
      brush.shape(oval(1, -33, 5, 4), 0x35a070)
      brush.line("M-2-34h1M3-34h1", ink, 3)
    })
  }

  brush.shape(oval(0, -71, 15, 16), 0xb5e6b0)
  brush.line("M-3-63q5 4 10-1", 0xc2305c, 2.2)
  brush.at(point(2, -73), scale: 0.75, () => hero.draw_sunglasses(brush))
}

pub fn draw_hedgehog(brush: Brush) {
  brush.shape("M-24 0l-8-8l8-3l-6-11l10 1l-1-12l9 5l4-11l6 9l9-7l1 11L14 0Z", 0x8a5a44)
  brush.shape("M0 0C-4-30 16-32 22-20L33-13Q24 2 0 0Z", 0xf6d9b0)
  brush.disc(point(33, -13), 3, ink)
  brush.at(point(15, -18), scale: 0.55, () => hero.draw_sunglasses(brush))
  draw_hat(brush, point(10, -28), 0x7fb4ff)
}

pub fn draw_frog(brush: Brush) {
  for x in [-16.0, 16.0] { brush.shape(oval(x, -7, 9, 7), 0x7cbf45) }
  brush.shape(oval(0, -17, 18, 17), 0x93d05a)
  brush.fill(oval(1, -8, 10, 6), 0xf4efa8)
  brush.line("M-9-20Q2-13 12-20", ink, 1.6)
  draw_hat(brush, point(-2, -35), gold)
  brush.at(point(2, -29), scale: 0.8, () => hero.draw_sunglasses(brush))
}

pub fn draw_cake(brush: Brush) {
  brush.shape("M-30-28H30L34 0H-34Z", 0xfff6e2)
  brush.line("M-28-22q7 9 14 0q7 9 14 0q7 9 14 0q7 9 14 0", 0xff8fb1, 2)
  brush.shape("M-21-28v-14h42v14Z", 0xff8fb1)
  brush.shape("M-13-42v-12h26v12Z", 0xffc9de)
  for x in [-7.0, 0.0, 7.0] {
    brush.line("M{x}-56v-6", white, 2)
    brush.glow(point(x, -66), 14, gold, 0.6)
    brush.fill(oval(x, -66, 1.7, 3), gold)
  }
}
