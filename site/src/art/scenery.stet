// Banks, hedges, masonry and brambles, none of which move.
import ../rules/garden { Garden }
import ../rules/geometry { Point, Rect, heading, point, rect }
import ./brush { Brush, Color, box, gold, oval, white }
import ./dice { Dice, spaced }

pub fn draw(brush: Brush, garden: Garden) {
  var dice = Dice(5)
  for patch in garden.brambles { draw_brambles(brush, patch, edit dice) }
  for wall in garden.walls {
    match wall.material {
      :turf => draw_turf(brush, wall.bounds, edit dice)
      :hedge => draw_hedge(brush, wall.bounds, edit dice)
      :masonry => draw_masonry(brush, wall.bounds, edit dice)
    }
  }
}

// How many details it takes to cover the area, if each has this much room.
fn count_for(area: Rect, room: F64) -> Int {
  (area.width() * area.height() / room).to_int_clamped()
}

fn draw_turf(brush: Brush, area: Rect, edit dice: Dice) {
  brush.shape(box(area), 0x6b4a3a)
  brush.wash(area, [0x7d5640, 0x4b3334])
  brush.inside(box(area), () => {
    for _ in 0..count_for(area, 1500) {
      spot = dice.spot_in(area)
      size = dice.between(2, 8)
      brush.fill(oval(spot.x, spot.y, size * 1.5, size), dice.pick([0x86634c, 0x553a34]))
    }
  })

  edge = spaced(area.left + 7.0, area.right - 7.0, 17)
  for x in edge {
    brush.disc(point(x, area.top + dice.between(14, 21)), 12, 0x35703f)
  }

  for x in edge { brush.disc(point(x, area.top + 9.0), 11, 0x62ad48) }
  brush.line("M{area.left} {area.top + 2.0}H{area.right}", 0x93d05a, 7)
  for x in spaced(area.left + 14.0, area.right - 14.0, 30) {
    root = point(x + dice.between(-10, 10), area.top)
    brush.at(root, scale: dice.between(0.6, 1.2), () => {
      brush.fill("M-5 1L-8-9L-2-3L0-13L3-3L8-8L5 1Z", 0x93d05a)
    })

    draw_daisy(brush, root + point(9, dice.between(6, 17)), dice.pick([white, white, 0xffc2d9]))
  }
}

pub fn draw_daisy(brush: Brush, center: Point, color: Color) {
  for petal in 0..5 {
    brush.disc(center + heading(F64(petal) * 1.257) * 2.4, 1.6, color)
  }

  brush.disc(center, 1.3, gold)
}

pub fn draw_hedge(brush: Brush, area: Rect, edit dice: Dice) {
  brush.line(box(area), 0x183c30, 6)
  brush.wash(area, [0x2f7446, 0x1f5238])
  inner = rect(area.left + 3.0, area.top + 3.0, area.right - 3.0, area.bottom - 3.0)
  for _ in 0..count_for(area, 55) {
    spot = dice.spot_in(inner)
    is_lit = spot.y < area.top + 12.0 or spot.x < area.left + 10.0
    color = dice.pick(if is_lit { [0x5fae55, 0x4a9a4e] } else { [0x3b8549, 0x25603e] })
    brush.at(spot, angle: dice.between(0, 6), () => brush.fill("M-7 0Q0-7 7 0Q0 7-7 0Z", color))
  }
}

// It's brick with a sandy coping, so that nothing gray is mistaken for a stone that will wake.
fn draw_masonry(brush: Brush, area: Rect, edit dice: Dice) {
  brush.shape(box(area), 0x7a4640)
  brush.inside(box(area), () => {
    for row in 0..=(area.height() / 20.0).to_int_clamped() {
      for column in 0..=(area.width() / 44.0).to_int_clamped() + 1 {
        x = area.left + F64(column * 44 - row % 2 * 22)
        y = area.top + F64(row * 20) - 6.0
        color = dice.pick([0xbd7459, 0xb26850, 0xc78263, 0xa9604e])
        brush.fill(box(rect(x + 1.0, y + 1.0, x + 43.0, y + 19.0)), color)
      }
    }
  })

  brush.shape(box(rect(area.left - 3.0, area.top, area.right + 3.0, area.top + 13.0)), 0xf0d5a4)
}

fn draw_brambles(brush: Brush, area: Rect, edit dice: Dice) {
  brush.fill(box(Rect { ..area, top: area.top + 12.0 }), 0x241f35)
  for x in spaced(area.left, area.right, 22) {
    brush.disc(point(x, area.top + dice.between(14, 22)), 18, 0x241f35)
  }

  for _ in 0..count_for(area, 380) {
    spot = dice.spot_in(Rect { ..area, top: area.top + 10.0 })
    color = dice.pick([0x4b3454, 0x35584a, 0x63405c])
    brush.at(spot, angle: dice.between(-0.9, 0.9), () => {
      brush.line("M-24 10Q0-30 24 10", color, 3.5)
      brush.fill("M-18 1L-24-7L-13-4ZM-4-10L0-20L4-10ZM13-4L24-7L18 1Z", color)
    })
  }

  for x in spaced(area.left + 24.0, area.right - 24.0, 52) {
    brush.at(dice.spot_in(rect(x - 12.0, area.top + 8.0, x + 12.0, area.top + 44.0)), () => {
      brush.disc(Point {}, 7, 0xd23c5c)
      brush.line("M-4 1a4 4 0 1 1 5 3M-1 0h2", 0x8c2247, 1.4)
    })
  }
}
