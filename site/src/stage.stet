// The canvas on which the gardens are played, and the loop that draws it.
import browser
import ./art/backdrop { Hour }
import ./art/brush { Brush }
import ./art/scene
import ./controls
import ./game

// How often the browser has wiped its canvases, as it does when its graphics driver restarts.
var wipes = 0

// The width that gives one of the canvas's pixels to each of the screen's, within reason.
fn pixels_for(canvas: HTMLCanvasElement) -> Int {
  (F64(canvas.client_width) * window.device_pixel_ratio).to_int_clamped(320, 2560)
}

fn draw_frame(brush: Brush, layers: scene.Layers, seconds: F64) {
  scene.draw_garden(brush, layers, game.journey, game.flourishes, seconds)
  if game.phase == :title {
    scene.draw_portrait(brush, game.journey.world.him, seconds)
  } else {
    scene.draw_basilisk(brush, game.journey.world, game.flourishes, seconds)
  }
}

fn animate(canvas: HTMLCanvasElement) {
  canvas.on_contextrestored(_ => @wipes += 1)
  var last_frame = await Window.next_frame()
  loop {
    (number, pixels, wipe) = (game.journey.progress.garden, pixels_for(canvas), @wipes)
    brush = scene.fit(canvas, pixels)
    layers = scene.Layers(game.journey.world.garden, Hour.all[number], pixels)
    while number == game.journey.progress.garden
        and pixels == pixels_for(canvas)
        and wipe == @wipes {
      draw_frame(brush, layers, last_frame / 1000.0)
      now = await Window.next_frame()

      // A hidden tab gets no frames, so a long gap counts as a short one.
      game.advance(min(now - last_frame, 100.0) / 1000.0, now)
      last_frame = now
    }
  }
}

pub view Stage() {
  <canvas
    id="garden"
    role="img"
    aria-label="The basilisk in {game.journey.world.garden.name}"
    on.mount={await animate(element)}
    on.pointermove={controls.move_pointer(event)}
    on.pointerdown={controls.press_pointer(event)}
    on.pointerup={controls.lift_pointer(event)}
    on.mousedown={controls.press_button(event)}
    on.mouseup={controls.lift_button(event)}
    on.pointercancel={controls.release("pointer")}
    on.contextmenu={event.prevent_default()}
  ></canvas>
}
