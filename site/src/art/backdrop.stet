// The sky and the far-off parkland. The day wears on from one garden to the next, and the house
// where the party is gets nearer.
import ../rules/geometry { point, rect }
import ../rules/terrain { garden_height, garden_width }
import ./brush { Brush, Color, gold, mix, white }
import ./dice { Dice, spaced }

// There's an hour for each garden. `dark` is how far night has fallen.
pub table Hour | zenith: Color | sky: Color | horizon: Color | trees: Color | sun_y: F64
    | dark: F64 {
  afternoon | 0x62b6e0 | 0xa9dfea | 0xf4f6d2 | 0x4f9a78 | 170 | 0.0
  teatime   | 0x5aa7dd | 0xb3dbe8 | 0xffefc4 | 0x529470 | 190 | 0.0
  golden    | 0x6c9fd6 | 0xe6d5c0 | 0xffdc94 | 0x5c8a62 | 260 | 0.05
  amber     | 0x7689c9 | 0xf2bba2 | 0xffcf7d | 0x5f755c | 320 | 0.15
  sunset    | 0x6a63b0 | 0xee9295 | 0xffbe73 | 0x5a5266 | 400 | 0.3
  afterglow | 0x433f8f | 0xb56a9f | 0xfa9c7c | 0x3f3c66 | 480 | 0.55
  dusk      | 0x242a68 | 0x64509c | 0xd57d94 | 0x2b2f5a | 900 | 0.8
  night     | 0x12173f | 0x2e3374 | 0x7b5a9e | 0x1c2449 | 900 | 1.0
}

// A brush for whatever is lit by nothing but the sky.
pub fn dimmed(brush: Brush, hour: Hour) -> Brush {
  Brush { ..brush, shade: hour.zenith, dimness: hour.dark * 0.38 }
}

pub fn draw(brush: Brush, hour: Hour) {
  var dice = Dice(Int(hour) + 3)
  draw_sky(brush, hour, edit dice)
  draw_hills(brush, 470, mix(hour.horizon, hour.trees, 0.28), F64(Int(hour)))
  nearness = F64(Int(hour))
  brush.at(point(1080.0 - nearness * 42.0, 520), scale: 0.62 + nearness * 0.13, () => {
    draw_house(brush, hour)
  })

  draw_parkland(brush, 530, mix(hour.horizon, hour.trees, 0.55), 0.6, edit dice)
  draw_parkland(brush, 600, mix(hour.horizon, hour.trees, 0.8), 1.05, edit dice)
}

pub fn draw_sky(brush: Brush, hour: Hour, edit dice: Dice) {
  brush.wash(rect(0, 0, garden_width, garden_height), [
    hour.zenith,
    hour.sky,
    hour.horizon,
    hour.horizon,
  ])
  for _ in 0..110 {
    star = dice.spot_in(rect(0, 0, garden_width, 400))
    radius = dice.between(0.6, 1.7)
    brush.faded((hour.dark - 0.3) * (1.5 - star.y / 300.0), () => brush.disc(star, radius, white))
  }

  if hour.dark < 0.7 {
    sun = point(230.0 + F64(Int(hour)) * 22.0, hour.sun_y)
    brush.glow(sun, 330, 0xfff3c2, 0.7)
    brush.disc(sun, 44, 0xfffbe2)
  } else {
    brush.glow(point(560, 80), 190, 0xd9dcff, 0.3)
    brush.fill("M566 46a35 35 0 1 0 26 50a30 30 0 0 1-26-50Z", 0xfff8dc)
  }

  for x in spaced(90, 1190, 280) {
    spot = dice.spot_in(rect(x - 70.0, 90, x + 70.0, 330))
    scale = dice.between(0.7, 1.3)
    brush.faded(0.6 - hour.dark * 0.52, () => brush.at(spot, scale: scale, () => {
      brush.fill(
        "M-90 0a20 18 0 0 1 26-20a30 28 0 0 1 54-14a26 24 0 0 1 44 12a24 20 0 0 1 44 22Z",
        mix(white, hour.horizon, 0.35),
      )
    }))
  }
}

fn ridge(x: F64, level: F64, shift: F64) -> F64 {
  level + 20.0 * (x / 210.0 + shift).sin() + 9.0 * (x / 83.0 + shift * 3.0).sin()
}

pub fn draw_hills(brush: Brush, level: F64, color: Color, shift: F64) {
  outline = spaced(0, garden_width, 10).map(x => "L{x} {ridge(x, level, shift)}").join("")
  brush.fill("M0 {garden_height}{outline}V{garden_height}Z", color)
}

pub const topiary: List<Text> = [
  "M-15 8C-24-40-8-100 0-128C8-100 24-40 15 8Z",
  "M-12 8C-19-30-6-76 0-96C6-76 19-30 12 8Z",
  "M-3 8V-34a27 27 0 1 1 6 0V8Z",
  "M-3 8V-14a23 19 0 0 1-3-37a16 14 0 0 1 2-27a10 10 0 1 1 8 0a16 14 0 0 1 2 27a23 19 0 0 1-3 37V8Z",
  "M-44 10a24 24 0 0 1 18-36a27 27 0 0 1 50 2a22 22 0 0 1 20 34Z",
]

pub fn draw_parkland(brush: Brush, level: F64, color: Color, size: F64, edit dice: Dice) {
  shift = dice.between(0, 6)
  draw_hills(brush, level, color, shift)
  for slot in spaced(0, garden_width, 90.0 * size) {
    x = slot + dice.between(-30, 30)
    (tree, scale) = (dice.pick(topiary), size * dice.between(0.7, 1.1))
    brush.at(point(x, ridge(x, level, shift)), scale: scale, () => brush.fill(tree, color))
  }
}

// The origin is its front doorstep.
pub fn draw_house(brush: Brush, hour: Hour) {
  walls = mix(hour.horizon, hour.trees, 0.44)
  brush.glow(point(0, -50), 210, gold, hour.dark * 0.35)
  brush.fill(
    "M-130 60V-96L-110-136L-90-96V-72L-78-92H-34V-112a34 36 0 0 1 33-36V-176l26 7l-24 8V-148"
      + "a34 36 0 0 1 33 36V-92H78L90-72V-96L110-136L130-96V60Z",
    walls,
  )
  for x in [-110.0, -70.0, -46.0, -14.0, 14.0, 46.0, 70.0, 110.0] {
    for y in [-52.0, -20.0] {
      brush.fill("M{x - 5.0} {y}v-13a5 5 0 0 1 10 0v13Z", mix(hour.horizon, gold, hour.dark * 0.7))
    }
  }

  brush.disc(point(0, -108), 9, mix(hour.horizon, gold, hour.dark * 0.7))
}
