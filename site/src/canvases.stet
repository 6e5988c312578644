// Keeps a still picture on its canvas.
import browser

// Paints it now, and again whenever the browser has wiped it, as it does when its graphics driver
// restarts. Call this as the canvas appears.
pub fn keep_painted(canvas: HTMLCanvasElement, paint: later nonblocking fn()) {
  paint()
  canvas.on_contextrestored(_ => paint())
}
