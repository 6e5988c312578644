// The canvas on which the gardens are played.
import browser
import ./art/backdrop
import ./art/brush { Brush }

fn paint(canvas: HTMLCanvasElement) {
  pen = canvas.get_context("2d") else return
  backdrop.draw(Brush { pen }, :afternoon)
}

pub view Stage() {
  <canvas
    id="garden"
    width="1280"
    height="720"
    role="img"
    aria-label="The garden"
    on.mount={paint(element)}
  ></canvas>
}
