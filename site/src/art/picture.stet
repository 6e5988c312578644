// The picture that's taken when he arrives, with everything that he petrified on show behind him.
import ../rules/basilisk { Basilisk }
import ../rules/geometry { Point, point, rect }
import ../rules/progress { Progress, minutes_and_seconds }
import ../rules/terrain { garden_height, garden_width }
import ../rules/things { Pose }
import ./backdrop
import ./brush { Brush, box, ink, mix, oval }
import ./dice { Dice }
import ./figures
import ./gate
import ./hero
import ./party
import ./scenery

// The room that one sculpture and its plinth need, at a scale of 1.
const exhibit_width = 110.0
const exhibit_height = 118.0
const plinth_height = 32.0
const tallest_fountain = 80.0

const gallery = rect(50, 140, 1230, 455)

// Where a plinth stands, and how large it's drawn.
data Stand { foot: Point, scale: F64 }

// Sets out the plinths in up to three rows, from the back, as large as will fit.
fn arrange(count: Int) -> List<Stand> {
  rows = if count <= 7 { 1 } else if count <= 20 { 2 } else { 3 }
  depth = gallery.height() / F64(rows)
  gap = min(gallery.width() / F64(count.ceil_div(rows)), 240.0)
  scale = min(min(gap / exhibit_width, depth / exhibit_height), 1.6)
  var stands = List<Stand>()
  for row in 0..rows {
    in_row = (count - stands.size).ceil_div(rows - row)
    for place in 0..in_row {
      x = gallery.center().x + gap * (F64(place) - F64(in_row - 1) / 2.0)
      stands.push(Stand { foot: point(x, gallery.top + depth * F64(row + 1)), scale })
    }
  }

  stands
}

pub fn draw(brush: Brush, progress: Progress) {
  poses = progress.poses()
  stands = arrange(progress.sculpture_count())
  draw_grounds(brush, (stands.first()?.foot.y else gallery.bottom) - 50.0)
  for i, stand in stands {
    brush.at(stand.foot, scale: stand.scale, () => {
      draw_plinth(brush)
      if i < poses.size { draw_sculpture(brush, poses[i]) } else { draw_self_portrait(brush) }
    })
  }

  draw_company(brush, progress)
  draw_mount(brush, progress)
}

fn draw_grounds(brush: Brush, horizon: F64) {
  var dice = Dice(8)
  backdrop.draw_sky(brush, :dusk, edit dice)
  brush.glow(point(640, horizon + 200.0), 760, 0xff9c8a, 0.8)
  backdrop.draw_parkland(brush, horizon - 24.0, 0x3a3a6b, 0.75, edit dice)
  for terrace in 0..5 {
    color = mix(0x27505a, 0x3f8a58, F64(terrace) / 4.0)
    backdrop.draw_hills(
      brush,
      horizon + (580.0 - horizon) * F64(terrace) / 4.0,
      color,
      F64(terrace),
    )
  }

  for _ in 0..60 {
    scenery.draw_daisy(brush, dice.spot_in(rect(30, 480, 1250, 650)), 0xd8e6e0)
  }

  party.draw_lanterns(brush, point(0, 24), point(480, 10), 52)
  party.draw_lanterns(brush, point(660, 10), point(1280, 24), 62)
}

fn draw_plinth(brush: Brush) {
  brush.glow(point(0, -55), 75, 0xffe9b8, 0.4)
  brush.faded(0.3, () => brush.fill(oval(0, 1, 40, 6), ink))
  brush.shape(box(rect(-20, -plinth_height, 20, 0)), 0xe3cda4)
  for top in [-plinth_height, -6.0] { brush.shape(box(rect(-27, top, 27, top + 6.0)), 0xf6e6c4) }
  brush.fill(box(rect(-9, -19, 9, -13)), 0xb8863a)
}

fn draw_sculpture(brush: Brush, pose: Pose) {
  height = min(pose.bounds.height(), tallest_fountain)
  brush.at(point(0, -plinth_height - height / 2.0), () => {
    figures.draw(brush.in_stone(true), Pose { ..pose, bounds: rect(0, 0, pose.kind.width, height) })
  })
}

fn draw_self_portrait(brush: Brush) {
  brush.at(point(22, -plinth_height), scale: 0.72, () => {
    hero.draw(brush.in_stone(true), Basilisk(point(0, 0)), 1)
  })
}

fn draw_company(brush: Brush, progress: Progress) {
  brush.at(point(140, 630), scale: 1.7, () => party.draw_frog(brush))
  brush.at(point(790, 634), scale: 1.65, is_flipped: true, () => party.draw_hostess(brush))
  brush.at(point(960, 630), scale: 1.8, () => party.draw_cake(brush))
  brush.at(point(1130, 632), scale: 1.7, is_flipped: true, () => party.draw_hedgehog(brush))
  brush.at(point(560, 634), scale: 2, () => {
    him = Basilisk(point(0, 0))
    brush.at(him.tail.coils()[him.tail.links.size - 1].0, () => draw_bouquet(brush, progress))
    hero.draw(brush, him, 0)
  })
}

// He holds the flowers up in the tip of his tail.
fn draw_bouquet(brush: Brush, progress: Progress) {
  for i, garden in progress.flowers {
    spread = F64(i) - F64(progress.flowers.size - 1) / 2.0
    length = if i % 2 == 0 { 52.0 } else { 36.0 }
    brush.at(point(0, 0), angle: spread * 0.17 - 0.15, () => {
      brush.line("M0 4V{-length}", 0x6dbb4f, 2)
      brush.at(point(0, -length), scale: 0.55, () => gate.draw_flower(brush, gate.petals[garden]))
    })
  }
}

fn draw_mount(brush: Brush, progress: Progress) {
  brush.fill(box(rect(0, 0, garden_width, garden_height)) + "M20 20V652H1260V20Z", 0xfff8e7)
  title = if progress.sculpture_count() == 0 {
    "The Garden, Just as He Found It"
  } else {
    "The Accidental Sculpture Garden"
  }

  brush.write(title, point(640, 697), "italic bold 34px", 0xd12d70)
  works = progress.sculpture_count().with_noun("work", "works")
  brush.write("{works} by A. Basilisk", point(160, 693), "italic 20px", ink)
  brush.write(
    "Only {minutes_and_seconds(progress.ticks)} late",
    point(1150, 693),
    "italic 20px",
    ink,
  )
}
