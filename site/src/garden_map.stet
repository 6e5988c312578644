// The map, with the gardens along the path to the party and their records.
import browser
import icons { Icon }
import widgets/list_keys
import ./art/brush { Brush }
import ./art/estate
import ./art/scene
import ./canvases { keep_painted }
import ./feats { Ribbons, Rosette, mark_text, par_text }
import ./game { Phase }
import ./leftovers
import ./rules/gardens
import ./rules/geometry { rect }
import ./rules/progress { GardenNumber }
import ./rules/records { Feat, all_rosettes }
import ./save_notice { SaveNotice }
import ./saves

// This is sharp on a phone, where a garden's picture is some 270 of the page's pixels wide.
const miniature_pixels = 640

fn show_miniature(canvas: HTMLCanvasElement, garden: GardenNumber) {
  keep_painted(canvas, () => scene.draw_miniature(canvas, miniature_pixels, garden))
}

fn paint_estate(canvas: HTMLCanvasElement) {
  frame = canvas.get_bounding_client_rect()
  stops = document.query_selector_all(".map li").map(stop => {
    place = stop.get_bounding_client_rect()
    (left, top) = (place.x - frame.x, place.y - frame.y)
    rect(left, top, left + place.width, top + place.height)
  })

  scale = min(window.device_pixel_ratio, 2.0)
  canvas.width = (frame.width * scale).round()
  canvas.height = (frame.height * scale).round()
  pen = canvas.get_context("2d") else panic("the canvas has no 2D context")
  pen.scale(scale, scale)
  estate.draw(Brush { pen }, rect(0, 0, frame.width, frame.height), stops)
}

// The path has to follow the gardens whenever they're laid out afresh.
fn show_estate(canvas: HTMLCanvasElement) {
  keep_painted(canvas, () => paint_estate(canvas))
  loop {
    await Window.wait_for(["resize"])
    paint_estate(canvas)
  }
}

table way_back_to(phase: Phase) -> Str {
  :title      => "Back to the title"
  :arrived(_) => "Back to the party"
  else        => "Back to the walk"
}

pub view GardenMap() {
  // The garden that last had the focus, which begins on the one that he's in.
  var chosen: GardenNumber = game.journey.progress.garden

  fn press_key(event: KeyEvent) {
    if event.ctrl or event.meta or event.alt { return }
    if leftovers.ignore_repeat(event) { return }
    if event.key == "Escape" { go_back(event) } else { move_focus(event) }
  }

  fn go_back(event: KeyEvent) {
    // Otherwise the same press would go on to close the pause menu.
    event.prevent_default()
    if game.has_paused_visit { game.return_to_visit() } else { game.leave_map() }
  }

  // All four arrows go along the path.
  fn move_focus(event: KeyEvent) {
    move =
      list_keys.move_for(event.key, :row) else list_keys.move_for(event.key, :column) else return
    event.prevent_default()
    open_count = saves.records.furthest + 1
    next = list_keys.item_after(move, @chosen, gardens.all.size, :stop, i => i < open_count)
    Window.focus("garden-{next else return}")
  }

  <section class="map" tabindex="-1" on.keydown={press_key(event)}>
    <canvas class="estate" aria-hidden="true" on.mount={await show_estate(element)}></canvas>
    <header>
      <h1>"The Way to " <em>"the Party"</em></h1>
      <p class="total"><Ribbons/>"{saves.records.rosettes()} of {all_rosettes} rosettes"</p>
      <nav>
        if game.has_paused_visit {
          <button on.click={game.return_to_visit()}>"Back to the visit"</button>
        }
        <button on.click={game.leave_map()}>
          <Icon name={icons.arrow_left}/>{way_back_to(game.before_map)}
        </button>
      </nav>
      <SaveNotice/>
    </header>
    <ol>
      for garden in 0..gardens.all.size {
        <Plot garden={garden} on.focus={@chosen = garden}/>
      }
      <li class="party"><span>"The Party"</span></li>
    </ol>
  </section>
}

view Plot(garden: GardenNumber, on.focus) {
  live is_open = saves.records.is_open(garden)

  <li class="plot" class.shut={not @is_open}>
    <canvas aria-hidden="true" on.mount={show_miniature(element, garden)}></canvas>
    <span class="numeral" aria-hidden="true">"{garden + 1}"</span>
    if not @is_open {
      <span class="padlock" role="img" aria-label="Shut"><Icon name={icons.lock}/></span>
    }
    <h2>
      <button
        id="garden-{garden}"
        class="plain"
        disabled={not @is_open}
        autofocus={garden == game.journey.progress.garden}
        on.focus={on.focus()}
        on.click={game.visit(garden)}
      >
        {gardens.all[garden].name}
      </button>
    </h2>
    <dl>
      for feat in Feat.all { <Record garden={garden} feat={feat}/> }
    </dl>
  </li>
}

view Record(garden: GardenNumber, feat: Feat) {
  (mark, par) = (saves.records.best(garden).mark(feat), gardens.all[garden].par)

  <div>
    <dt class="sr-only">{feat.record_title}</dt>
    <dd class="record">{mark.map(mark_text) else "–"}</dd>
    <dd class="par">{par_text(feat, par) else "the flower"}</dd>
    <Rosette feat={feat} mark={mark} par={par}/>
  </div>
}
