// Puts one frame of a garden together, from the back to the front.
import browser
import ../rules/garden { Garden }
import ../rules/terrain { garden_height, garden_width }
import ../rules/world { World }
import ./backdrop { Hour }
import ./brush { Brush }
import ./figures
import ./gate
import ./hero
import ./mirrors
import ./scenery

// What never moves has thousands of shapes, so it's painted once for each garden.
pub type Layers { hour: Hour, behind: HTMLCanvasElement, in_front: HTMLCanvasElement }

// Sets the canvas's size in pixels, which wipes it, and returns a brush that draws on it in a
// garden's units.
pub fn fit(canvas: HTMLCanvasElement, pixels: Int) -> Brush {
  scale = F64(pixels) / garden_width
  canvas.width = pixels
  canvas.height = (garden_height * scale).round()
  pen = canvas.get_context("2d") else panic("the canvas has no 2D context")
  pen.scale(scale, scale)
  Brush { pen }
}

pub fn Layers.new(garden: Garden, hour: Hour, pixels: Int) -> Layers {
  (behind, in_front) = (document.create_element("canvas"), document.create_element("canvas"))
  far = fit(behind, pixels)
  backdrop.draw(far, hour)
  boughs = backdrop.dimmed(far, hour)
  if garden.things.any(thing => thing.kind == :leaf) {
    backdrop.draw_boughs(boughs, 330, 960, [0xa8492f, 0xd9722f, 0xf2a93b])
  } else if garden.things.any(thing => thing.kind == :apple) {
    backdrop.draw_boughs(boughs, 230, 790, [0x24523e, 0x3a7a48, 0x62a551])
  }

  scenery.draw(backdrop.dimmed(fit(in_front, pixels), hour), garden)
  Layers { hour, behind, in_front }
}

pub fn draw(brush: Brush, layers: Layers, world: World, seconds: F64) {
  brush.pen.draw_image(layers.behind, 0, 0, garden_width, garden_height)
  gate.draw_ropes(brush, world)
  for id in 0..world.ages.size {
    pose = world.pose(id)
    brush.at(pose.bounds.center(), () => figures.draw(brush, pose))
  }

  mirrors.draw(brush, world.garden, layers.hour, seconds)
  brush.pen.draw_image(layers.in_front, 0, 0, garden_width, garden_height)
  brush.at(world.garden.gate, () => gate.draw(brush, if world.is_gate_open() { 1.0 } else { 0.0 }))
  brush.at(world.garden.flower, () => gate.draw_flower(brush, gate.petals[Int(layers.hour)]))
  hero.draw(brush, world.him, 0)
}
