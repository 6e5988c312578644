// Puts one frame of a garden together, from the back to the front.
import browser
import math { tau }
import ../rules/basilisk { Basilisk }
import ../rules/garden { Garden }
import ../rules/geometry { heading, point }
import ../rules/journey { Journey }
import ../rules/progress { GardenNumber }
import ../rules/terrain { garden_height, garden_width }
import ../rules/world { World }
import ./backdrop { Hour }
import ./beam
import ./brush { Brush, gold, ink, white }
import ./effects { Effects }
import ./figures
import ./gate
import ./hero
import ./mirrors
import ./scenery
import ./trimmings

// A stone gives 1.32 seconds' warning that it's about to wake, however long it has lasted.
const warning_ticks = 264

// What never moves has thousands of shapes, so it's painted once for each garden.
pub type Layers { hour: Hour, behind: HTMLCanvasElement, in_front: HTMLCanvasElement }

// Sets the canvas's size in pixels, which wipes it, and returns a brush that draws on it in a
// garden's units.
pub fn fit(canvas: HTMLCanvasElement, pixels: Int) -> Brush {
  scale = F64(pixels) / garden_width
  canvas.width = pixels
  canvas.height = (garden_height * scale).round()
  pen = canvas.get_context("2d") else panic("the canvas has no 2D context")
  pen.scale(scale, scale)
  Brush { pen }
}

pub fn Layers.new(garden: Garden, hour: Hour, pixels: Int) -> Layers {
  (behind, in_front) = (document.create_element("canvas"), document.create_element("canvas"))
  far = fit(behind, pixels)
  backdrop.draw(far, hour)
  trimmings.draw(far, garden, hour)
  scenery.draw(backdrop.dimmed(fit(in_front, pixels), hour), garden)
  Layers { hour, behind, in_front }
}

pub fn draw_garden(brush: Brush, layers: Layers, journey: Journey, effects: Effects, seconds: F64) {
  world = journey.world
  brush.pen.draw_image(layers.behind, 0, 0, garden_width, garden_height)
  gate.draw_ropes(brush, world)
  for id in 0..world.ages.size { draw_thing(brush, world, id) }
  mirrors.draw(brush, world.garden, layers.hour, seconds)
  brush.pen.draw_image(layers.in_front, 0, 0, garden_width, garden_height)
  brush.at(world.garden.gate, () => gate.draw(brush, effects.gate_openness))
  if not journey.has_flower() {
    brush.glow(world.garden.flower, 55, 0xfff3c2, 0.7)
    brush.at(world.garden.flower, angle: 0.25 * (seconds * 2.0).sin(), () => {
      gate.draw_flower(brush, gate.petals[journey.progress.garden])
    })
  }
}

// A garden as he finds it, for the map.
pub fn draw_miniature(canvas: HTMLCanvasElement, pixels: Int, garden: GardenNumber) {
  visit = Journey.visit(garden)
  layers = Layers(visit.world.garden, Hour.all[garden], pixels)
  draw_garden(fit(canvas, pixels), layers, visit, Effects.at_rest(visit.world), 0)
}

// Before he sets off, he poses close up, and now and then peers over his sunglasses.
pub fn draw_portrait(brush: Brush, him: Basilisk, seconds: F64) {
  lowered = ((seconds * 1.3).sin() * 6.0 - 4.0).clamp(0, 1)
  brush.at(point(350, 592), scale: 3, () => {
    hero.draw(brush, Basilisk { ..Basilisk(point(0, 0)), look: him.look }, lowered)
  })
}

pub fn draw_basilisk(brush: Brush, world: World, effects: Effects, seconds: F64) {
  beam.draw(brush, world, seconds)
  hero.draw(brush.in_stone(world.stones.has(:basilisk)), world.him, effects.shades_lowered)
  draw_timers(brush, world)
  effects.draw(brush, world)
}

// A stone trembles when it's about to wake.
fn draw_thing(brush: Brush, world: World, id: Int) {
  (pose, ticks_left) = (world.pose(id), world.stones.ticks_left(:thing(id)))
  ticks_warned = max(warning_ticks - (ticks_left else warning_ticks), 0)
  tremble = F64(ticks_warned) * 0.01 * (F64(world.stones.now) * 0.4).sin()
  brush.at(pose.bounds.center() + point(tremble, 0), () => {
    figures.draw(brush.in_stone(ticks_left is not none), pose)
  })
}

// Each stone has a ring that runs down, around its place in the order of waking.
fn draw_timers(brush: Brush, world: World) {
  for place, stone in world.stones.queue {
    bounds = world.bounds_of(stone.subject)
    share = world.stones.share_left(stone.subject) else continue
    is_waking = stone.wakes_at - world.stones.now <= warning_ticks
    brush.at(point(bounds.right + 14.0, bounds.top - 6.0), () => {
      brush.disc(point(0, 0), 14, ink)
      end = heading((share * 0.999 - 0.25) * tau) * 11.0
      arc = "M0-11A11 11 0 {if share > 0.5 { 1 } else { 0 }} 1 {end.x} {end.y}"
      brush.line(arc, if is_waking { 0xff6b6b } else { gold }, 3)
      brush.write("{place + 1}", point(0, 4.5), "bold 13px", white)
    })
  }
}
