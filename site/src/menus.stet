// The title card and the pause menu.
import icons { Icon }
import widgets/dialog
import widgets/shortcuts
import ./commands
import ./game
import ./keyboard
import ./leftovers { FreshKeys }
import ./rules/progress { minutes_and_seconds }
import ./save_notice { SaveNotice }
import ./saves

pub view TitleCard() {
  <section class="title-card">
    <h1>"The Basilisk's " <em>"New Sunglasses"</em></h1>
    <p>
      "He's late for a party, and his glance turns things to stone. It wears off, and he's very sorry, but they do make good stepping stones."
    </p>
    <Instructions/>
    <div class="row">
      if saves.unfinished is some(unfinished) {
        <button class="primary" autofocus on.click={game.start(from: unfinished)}>
          "Back to garden {unfinished.garden + 1}"
        </button>
        <button on.click={game.start()}>"Start afresh"</button>
      } else {
        <button class="primary" autofocus on.click={game.start()}>"Set off"</button>
      }
    </div>
    <div class="row">
      <button on.click={game.open_map()}><Icon name={icons.map}/>"Map"</button>
      if saves.finished is some(finished) {
        <button on.click={game.show_picture(finished)}>"See his last picture"</button>
      }
    </div>
    if saves.best_ticks is some(ticks) {
      <p class="best">"At his most punctual, he was {minutes_and_seconds(ticks)} late."</p>
    }
    <SaveNotice/>
  </section>
}

view Instructions() {
  <dl class="instructions for-touch">
    <div><dt>"Slither and spring"</dt><dd>"Use the arrow buttons"</dd></div>
    <div><dt>"Lower his shades"</dt><dd>"Drag to aim, and let go"</dd></div>
  </dl>
  <dl class="instructions for-keys">
    <div>
      <dt>"Slither"</dt><dd><kbd>"A"</kbd><kbd>"D"</kbd>" or "<kbd>"←"</kbd><kbd>"→"</kbd></dd>
    </div>
    <div><dt>"Spring"</dt><dd><kbd>"Space"</kbd><kbd>"W"</kbd>" or "<kbd>"↑"</kbd></dd></div>
    <div><dt>"Aim his head"</dt><dd>"Move the pointer"</dd></div>
    <div><dt>"Lower his shades"</dt><dd>"Click, "<kbd>"S"</kbd>" or "<kbd>"↓"</kbd></dd></div>
  </dl>
}

pub view PauseMenu() {
  var fresh_keys = FreshKeys()

  fn press_key(event: KeyEvent) {
    if not @fresh_keys.press(event) { return }

    // Esc is left to the dialog, which it closes.
    if event.key != "Escape" { keyboard.press_key(event) }
  }

  <dialog.Dialog
    class="pause-menu"
    aria-label="Paused"
    on.close={game.resume()}
    on.mount={leftovers.ignore_earlier_touches()}
    on.keydown={press_key(event)}
    on.keyup={@fresh_keys.release(event)}
  >
    <SaveNotice/>
    <div class="stack">
      <div class="stack">
        <h2>"Catching his breath"</h2>
        <Instructions/>
        <shortcuts.Sheet commands={commands.all}/>
      </div>
      <div class="stack">
        <button class="primary" autofocus on.click={game.resume()}>"Carry on"</button>
        <button on.click={game.restart_garden()}>"Restart this garden"</button>
        if not game.outings.is_visiting() {
          <button on.click={game.take_detour()}>"Go around it, and lose a minute"</button>
        }
        <button on.click={game.open_map()}><Icon name={icons.map}/>"Map"</button>
      </div>
    </div>
  </dialog.Dialog>
}
