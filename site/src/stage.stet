// The canvas on which the gardens are played.
import browser
import ./art/scene
import ./rules/gardens
import ./rules/world { World }

fn paint(canvas: HTMLCanvasElement) {
  garden = gardens.all[0]
  scene.draw(scene.fit(canvas, 1280), scene.Layers(garden, :afternoon, 1280), World(garden), 0)
}

pub view Stage() {
  <canvas
    id="garden"
    width="1280"
    height="720"
    role="img"
    aria-label="The garden"
    on.mount={paint(element)}
  ></canvas>
}
