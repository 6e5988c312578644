// The grounds that the map's gardens lie in. It's afternoon at the top, and night by the party.
// Everything here is in the page's pixels, since it has to fit around the page's own layout.
import ../rules/basilisk { Basilisk }
import ../rules/geometry { Point, Rect, point, rect }
import ../rules/terrain { garden_width }
import ./backdrop { Hour }
import ./brush { Brush, gold, ink, mix, oval, white }
import ./dice { Dice, spaced }
import ./hero
import ./party
import ./scenery

const lawn = [0x8fcb62, 0x5aa455, 0x35705a, 0x222f55]
const gravel = 0xf0d5a4
const path_width = 20.0

// The stops are the gardens in order, and then the party.
pub fn draw(brush: Brush, page: Rect, stops: [Rect]) {
  var dice = Dice(4)
  grounds = Rect { ..page, top: stops[0].top + 14.0 }
  draw_distance(brush, grounds, edit dice)
  brush.wash(grounds, lawn)
  path = path_through(stops, page)
  draw_planting(brush, grounds, stops, path, edit dice)
  draw_path(brush, path, edit dice)
  draw_party(brush, stops[stops.size - 1])
  if stops[0].left > 130.0 {
    brush.at(point(stops[0].left - 48.0, stops[0].center().y + 4.0), () => {
      hero.draw(brush, Basilisk(point(0, 0)), 0)
    })
  }
}

fn draw_distance(brush: Brush, grounds: Rect, edit dice: Dice) {
  hour = Hour.afternoon
  brush.wash(rect(0, 0, grounds.right, grounds.top), [hour.sky, hour.horizon, hour.horizon])
  brush.at(point(0, grounds.top - 26.0), scale: max(grounds.right / garden_width, 0.5), () => {
    backdrop.draw_hills(brush, 0, mix(hour.horizon, hour.trees, 0.2), 0)
  })

  for x in spaced(0, grounds.right, 34) {
    spot = point(x + dice.between(-12, 12), grounds.top - 2.0)
    (tree, size) = (dice.pick(backdrop.topiary), dice.between(0.22, 0.36))
    brush.at(spot, scale: size, () => brush.fill(tree, mix(hour.horizon, hour.trees, 0.6)))
  }
}

// Spots along a curve that sets out toward `pull` and arrives from `push`.
fn curve(from: Point, pull: Point, push: Point, to: Point) -> List<Point> {
  length = (pull - from).length() + (push - pull).length() + (to - push).length()
  spaced(0, 1, 9.0 / length).map(share => {
    rest = 1.0 - share
    from * (rest * rest * rest)
      + (pull * rest + push * share) * (3.0 * rest * share)
      + to * (share * share * share)
  })
}

fn path_through(stops: [Rect], page: Rect) -> List<Point> {
  first = stops[0].center()
  var path =
    curve(point(-20, first.y - 16.0), first - point(220, -20), first - point(160, 0), first)
  for i in 1..stops.size { path.append(stretch(stops[i - 1], stops[i], page)) }
  path
}

fn stretch(from: Rect, to: Rect, page: Rect) -> List<Point> {
  (start, end) = (from.center(), to.center())
  if to.top < from.bottom {
    return curve(start, point(from.right, start.y - 70.0), point(to.left, end.y + 90.0), end)
  }

  // In a single column, it swings out on whichever side has room.
  if to.right > from.left {
    side = if end.x > start.x { from.right + 110.0 } else { from.left - 110.0 }
    return curve(start, point(side, start.y - 50.0), point(side, to.top - 30.0), end)
  }

  // Otherwise it doubles back between two rows.
  lane = (from.bottom + to.top) / 2.0 + 5.0
  swing = min(page.right - from.right, 120.0)
  (right, left) = (point(from.right - 40.0, lane), point(to.left + 40.0, lane))
  (outward, inward) = (from.right + swing, to.left - swing)
  curve(start, point(outward, start.y - 60.0), point(outward + 30.0, lane), right)
    + curve(right, right - point(300, 18), left + point(300, 18), left)
    + curve(left, point(inward - 30.0, lane), point(inward, end.y + 60.0), end)
}

fn draw_path(brush: Brush, path: [Point], edit dice: Dice) {
  line = "M" + path.map(spot => "{spot.x} {spot.y}").join("L")
  brush.faded(0.25, () => brush.line(line, ink, path_width + 10.0))
  brush.line(line, 0xb98f5f, path_width + 4.0)
  brush.line(line, gravel, path_width)
  for spot in path {
    pebble = spot + dice.spot_in(Rect.around(Point {}, 13, 13))
    brush.disc(pebble, dice.between(0.7, 1.8), dice.pick([0xd3ad78, 0xfff6e2]))
  }
}

// Daisies and topiary fill whatever lawn is left, with fireflies where it's dark.
fn draw_planting(brush: Brush, grounds: Rect, stops: [Rect], path: [Point], edit dice: Dice) {
  for y in spaced(grounds.top + 14.0, grounds.bottom, 30) {
    dark = (y - grounds.top) / grounds.height()
    dim = Brush { ..brush, shade: Hour.night.zenith, dimness: dark * 0.55 }
    for x in spaced(0, grounds.right, 46) {
      spot = dice.spot_in(Rect.around(point(x, y), 40, 12))
      room = rect(spot.x - 30.0, spot.y - 66.0, spot.x + 30.0, spot.y + 18.0)
      is_clear = not stops.any(stop => stop.overlaps(room)) and not path.any(step => room.has(step))
      if stops[stops.size - 1].has(spot) { continue }
      luck = dice.between(0, 1)
      if luck < 0.2 and is_clear {
        draw_tree(dim, spot, edit dice)
      } else if luck < 0.5 {
        brush.at(spot, () => dim.fill("M-5 1L-8-7L-2-2L0-10L3-2L8-6L5 1Z", 0x4a9a4e))
      } else if luck < 0.8 {
        scenery.draw_daisy(dim, spot, dice.pick([white, white, 0xffc2d9]))
      } else if luck < dark * 0.3 + 0.64 {
        brush.glow(spot, 12, gold, 0.7)
        brush.disc(spot, 1.4, 0xfffbe8)
      }
    }
  }
}

fn draw_tree(brush: Brush, foot: Point, edit dice: Dice) {
  (tree, leaves) = (dice.pick(backdrop.topiary), dice.pick([0x2f7446, 0x3b8549, 0x25603e]))
  brush.at(foot, scale: dice.between(0.45, 0.62), () => {
    brush.faded(0.22, () => brush.fill(oval(8, 8, 34, 8), ink))
    brush.shape(tree, leaves)
    brush.inside(tree, () => brush.faded(0.5, () => brush.fill(oval(-24, -70, 24, 80), 0x7cc25f)))
  })
}

fn draw_party(brush: Brush, area: Rect) {
  brush.at(area.center(), scale: area.width() / 256.0, () => {
    brush.glow(point(0, 0), 230, 0xffb36b, 0.55)
    brush.inside("M-200-200H200V22H-200Z", () => {
      brush.at(point(0, 14), scale: 0.64, () => backdrop.draw_house(brush, :dusk))
    })

    brush.shape(oval(0, 36, 132, 30), gravel)
    brush.line("M-126 34V-52M126 34V-52", 0x9a6a48, 4)
    party.draw_lanterns(brush, point(-126, -50), point(126, -50), 16)
    brush.at(point(-88, 46), scale: 0.85, () => party.draw_frog(brush))
    brush.at(point(-28, 54), scale: 0.85, is_flipped: true, () => party.draw_hostess(brush))
    brush.at(point(34, 50), scale: 0.8, () => party.draw_cake(brush))
    brush.at(point(94, 46), scale: 0.8, is_flipped: true, () => party.draw_hedgehog(brush))
  })
}
