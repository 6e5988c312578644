import ./controls
import ./stage { Stage }

view Page() {
  <main on.keydown={controls.press_key(event)} on.keyup={controls.release(event.code)}>
    <Stage/>
  </main>
}
