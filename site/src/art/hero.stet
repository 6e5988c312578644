// The basilisk himself, in his crown, his bow tie and his new sunglasses.
import ../rules/basilisk { Basilisk }
import ../rules/geometry { Point, point }
import ./brush { Brush, gold, ink, oval, white }

const scales = 0x35c08a
const belly = 0xf4efa8
const frames = 0xff4f93

// `lowered` is how far down his nose the sunglasses are, from 0 to 1.
pub fn draw(brush: Brush, him: Basilisk, lowered: F64) {
  // His chest swells away from his tail, whichever way his head is turned.
  lean = ((him.position.x - him.tail.links[2].x) / 14.0).clamp(-1, 1)
  draw_body(brush, smoothed(spine_of(him, lean)), lean)
  faces_left = him.look.x < 0.0
  brush.at(him.position - point(0, 35), is_flipped: faces_left, () => {
    brush.shape("M4 0L-8-6V7ZM4 0L16-6V7Z", 0xe8413c)
    brush.shape(oval(4, 0, 3, 3), 0xe8413c)
  })

  // His eyes do part of the turning, or he'd bury his face in his own neck.
  tilt = him.look.y.atan2(him.look.x.abs()) * 0.65
  brush.at(him.eye(), angle: tilt, is_flipped: faces_left, () => draw_head(brush, lowered))
}

// The middle and the radius of his body, at steps from the tip of his tail up to his chin.
fn spine_of(him: Basilisk, lean: F64) -> List<(Point, F64)> {
  neck = [(7.0, 16.0), (10.0, 23.0), (7.0, 31.0), (1.0, 39.0), (-3.0, 50.0)]
  him.tail.coils().reversed()
    + neck.map(((x, rise)) => (him.position + point(x * lean, -rise), 12.3 - rise * 0.07))
}

// Cuts every corner of the spine, which doubles its steps and smooths his outline.
fn smoothed(spine: [(Point, F64)]) -> List<(Point, F64)> {
  var finer: List<(Point, F64)> = [spine[0]]
  for i in 1..spine.size {
    ((from, thin), (to, thick)) = (spine[i - 1], spine[i])
    for share in [0.25, 0.75] {
      finer.push((from + (to - from) * share, thin + (thick - thin) * share))
    }
  }

  finer
}

fn draw_body(brush: Brush, spine: [(Point, F64)], lean: F64) {
  for i in 1..spine.size {
    brush.segment(spine[i - 1].0, spine[i].0, ink, spine[i].1 * 2.0 + 4.0)
  }

  for i in 1..spine.size {
    brush.segment(spine[i - 1].0, spine[i].0, belly, spine[i].1 * 2.0)
  }

  for i in 1..spine.size {
    back = point(-lean * 0.12, -0.17) * spine[i].1
    brush.segment(spine[i - 1].0 + back, spine[i].0 + back, scales, spine[i].1 * 1.64)
  }

  for i in 5..spine.size - 6 by 4 {
    (center, radius) = spine[i]
    brush.disc(center - point(0, radius * 0.35), radius * 0.32, 0x1b8a70)
  }
}

// The origin is between his eyes, where the gaze starts.
pub fn draw_head(brush: Brush, lowered: F64) {
  brush.shape("M-14-8L-27-9L-20-1L-29 4L-19 7L-23 15L-10 11Z", 0xff8a4c)
  brush.shape("M-19 2C-21-14-4-18 7-13C16-9 32-8 33 3C34 14 16 17 1 17C-11 17-18 12-19 2Z", scales)
  brush.fill("M-4 8Q14 14 31 7C27 14 14 16 1 16Q-5 14-4 8Z", belly)
  if brush.is_stone {
    brush.shape(oval(13, 11, 3.5, 3.5), ink)
  } else {
    brush.line("M-6 6Q12 15 31 7", ink, 1.6)
  }

  brush.disc(point(28, 0), 1.2, ink)
  brush.at(point(-7, -13), angle: -0.22, () => {
    brush.shape("M-9 0L-12-15L-5-9L0-18L5-9L12-15L9 0Z", gold)
    brush.disc(point(0, -5), 2, 0xe8413c)
  })

  for x in [9.0, -5.0] {
    brush.shape(oval(x, -5, 5.5, 6), 0xfff06a)
    brush.line("M{x + 1.0}-8v6", ink, 2.2)
  }

  brush.at(point(2, -5) + point(11, 9) * lowered, angle: 0.1 * lowered, () => {
    draw_sunglasses(brush)
  })
}

pub fn draw_sunglasses(brush: Brush) {
  lenses = "M-17-8L-1-6Q0 8-8 8Q-17 7-17-8ZM17-8L2-6Q1 8 9 8Q17 7 17-8Z"
  brush.fill(lenses, 0x1d1630)
  brush.line(lenses + "M-1-4H2M-17-6L-23-7", frames, 2.4)
  brush.line("M-12 1l5-4M6 1l5-4", white, 1.4)
}
