// The last screen, with the picture of his sculpture garden.
import browser
import icons { Icon }
import widgets/toasts
import ./art/picture
import ./art/scene
import ./canvases { keep_painted }
import ./game
import ./leftovers
import ./rules/gardens
import ./rules/progress { Progress, minutes_and_seconds }
import ./save_notice { SaveNotice }
import ./saves

// It's this wide on any screen, so that it's worth saving from a small one too.
const picture_pixels = 2560

fn show(canvas: HTMLCanvasElement, progress: Progress) {
  keep_painted(canvas, () => picture.draw(scene.fit(canvas, picture_pixels), progress))
}

action save_picture() {
  skip if running

  canvas = document.element("canvas#picture")
  if await canvas.blob("image/png") is some(image) {
    Files.download(File([image], "accidental-sculpture-garden.png"))
  } else {
    toasts.show("This browser wouldn't save the picture.", kind: :error)
  }
}

pub view Arrival(progress: Progress) {
  // "Map" or "Play again" may appear under a thumb that's still tapping the arrow buttons.
  var has_settled = false

  catalog = if progress.sculpture_count() == 0 {
    "nothing at all"
  } else {
    progress.catalog().join(", ")
  }

  <canvas
    id="picture"
    role="img"
    aria-label="The basilisk at the party, with his sculptures on plinths behind him"
    on.mount={show(element, progress)}
  ></canvas>
  <footer class="arrival" on.mount={@has_settled = await leftovers.settle()}>
    <div>
      // The focus isn't given to a button, which a last tap of Space would press.
      <h1 tabindex="-1" autofocus>
        "He made it, {minutes_and_seconds(progress.ticks)} late, "
        "with {progress.flowers.size} of {gardens.all.size} flowers "
        "and {progress.tumbles.with_noun("tumble", "tumbles")}."
      </h1>
      <p>"On show: {catalog}."</p>
      <SaveNotice/>
    </div>
    <button class="primary" on.click={save_picture()}>
      <Icon name={icons.download}/>"Save the picture"
    </button>
    <button disabled={not @has_settled} on.click={game.open_map()}>
      <Icon name={icons.map}/>"Map"
    </button>
    if saves.unfinished is some(unfinished) {
      <button on.click={game.start(from: unfinished)}>
        "Back to garden {unfinished.garden + 1}"
      </button>
    } else {
      <button disabled={not @has_settled} on.click={game.start()}>"Play again"</button>
    }
  </footer>
  <toasts.ToastList/>
}
