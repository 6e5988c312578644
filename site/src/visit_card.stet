// The card that a visit's gate brings up.
import icons { Icon }
import widgets/dialog
import ./game
import ./rules/gardens
import ./rules/journey { Crossing }
import ./rules/progress { GardenNumber }
import ./rules/records { Feat }
import ./rules/score { stones_text, time_text }

pub view VisitCard(crossing: Crossing, beaten: List<Feat>) {
  // It appears while he's still being played, perhaps under a thumb or the pointer.
  var has_settled = false

  task settle {
    await sleep(2s)
    @has_settled = true
  }

  <dialog.AlertDialog
    class="visit-card"
    aria-label="Through the gate"
    on.close={if @has_settled { game.open_map() }}
    on.keydown.escape={if event.repeat or not @has_settled { event.prevent_default() }}
  >
    <div class="stack">
      // The focus isn't given to a button, which a last tap of Space would press.
      <h2 tabindex="-1" autofocus>
        <small>"He has crossed "</small>{gardens.all[crossing.garden].name}
      </h2>
      <dl>
        <Result label="Time" is_record={beaten.has(:time)}>
          {time_text(crossing.score.tenths)}
        </Result>
        <Result label="Stones" is_record={beaten.has(:stones)}>
          {stones_text(crossing.score.stones)}
        </Result>
        <Result label="Flower" is_record={beaten.has(:flower)}>
          if crossing.has_flower { "Picked" } else { "Missed" }
        </Result>
      </dl>
      <fieldset class="row" disabled={not @has_settled}>
        <button class="primary" on.click={game.visit(crossing.garden)}>"Try again"</button>
        if GardenNumber.of(crossing.garden + 1) is some(next) {
          <button on.click={game.visit(next)}>"Next garden"</button>
        }
        <button on.click={game.open_map()}><Icon name={icons.map}/>"Map"</button>
      </fieldset>
    </div>
  </dialog.AlertDialog>
}

view Result(label: Str, is_record: Bool, children: view()) {
  <div>
    <dt>{label}</dt>
    <dd class="result">children()</dd>
    if is_record { <dd class="badge primary">"New record"</dd> }
  </div>
}
