// The title card and the pause menu.
import widgets/dialog
import widgets/shortcuts
import ./commands
import ./game

pub view TitleCard() {
  <section class="title-card">
    <h1>"The Basilisk's " <em>"New Sunglasses"</em></h1>
    <p>
      "He's late for a party, and his glance turns things to stone. It wears off, and he's very sorry, but they do make good stepping stones."
    </p>
    <Instructions/>
    <div class="row">
      <button class="primary" autofocus on.click={game.start()}>"Set off"</button>
    </div>
  </section>
}

view Instructions() {
  <dl class="instructions">
    <div>
      <dt>"Slither"</dt><dd><kbd>"A"</kbd><kbd>"D"</kbd>" or "<kbd>"←"</kbd><kbd>"→"</kbd></dd>
    </div>
    <div><dt>"Spring"</dt><dd><kbd>"Space"</kbd><kbd>"W"</kbd>" or "<kbd>"↑"</kbd></dd></div>
    <div><dt>"Aim his head"</dt><dd>"Move the pointer"</dd></div>
    <div><dt>"Lower his shades"</dt><dd>"Click, "<kbd>"S"</kbd>" or "<kbd>"↓"</kbd></dd></div>
  </dl>
}

pub view PauseMenu() {
  <dialog.Dialog aria-label="Paused" on.close={game.resume()}>
    <div class="stack">
      <h2>"Catching his breath"</h2>
      <Instructions/>
      <shortcuts.Sheet commands={commands.all}/>
      <button class="primary" autofocus on.click={game.resume()}>"Carry on"</button>
      <button on.click={game.restart_garden()}>"Restart this garden"</button>
      <button on.click={game.take_detour()}>"Go around it, and lose a minute"</button>
    </div>
  </dialog.Dialog>
}
