// The card that a visit's gate brings up.
import icons { Icon }
import widgets/dialog
import ./feats { Rosette, mark_text, par_text }
import ./game
import ./leftovers
import ./rules/gardens
import ./rules/journey { Crossing }
import ./rules/progress { GardenNumber }
import ./rules/records { Feat }
import ./save_notice { SaveNotice }

pub view VisitCard(crossing: Crossing, beaten: List<Feat>) {
  // Its buttons may appear under a thumb or the pointer, and Esc may have been meant as a pause.
  var has_settled = false

  <dialog.AlertDialog
    class="visit-card"
    aria-label="Through the gate"
    on.mount={@has_settled = await leftovers.settle()}
    on.close={if @has_settled { game.open_map() }}
    on.keydown.escape={if event.repeat or not @has_settled { event.prevent_default() }}
  >
    <SaveNotice/>
    <div class="stack">
      // The focus isn't given to a button, which a last tap of Space would press.
      <h2 tabindex="-1" autofocus>
        <small>"He has crossed "</small>{gardens.all[crossing.garden].name}
      </h2>
      <dl>
        for feat in Feat.all {
          <Result crossing={crossing} feat={feat} is_record={beaten.has(feat)}/>
        }
      </dl>
      <fieldset class="row" disabled={not @has_settled}>
        <button class="primary" on.click={game.visit(crossing.garden)}>"Try again"</button>
        if GardenNumber.of(crossing.garden + 1) is some(next) {
          <button on.click={game.visit(next)}>"Next garden"</button>
        }
        <button on.click={game.open_map()}><Icon name={icons.map}/>"Map"</button>
      </fieldset>
    </div>
  </dialog.AlertDialog>
}

view Result(crossing: Crossing, feat: Feat, is_record: Bool) {
  (mark, par) = (feat.mark_in(crossing), gardens.all[crossing.garden].par)

  <div>
    <dt>{feat.title}</dt>
    <dd class="result">{mark.map(mark_text) else "Missed"}</dd>
    <dd class="par">{par_text(feat, par) else "for the hostess"}</dd>
    if is_record { <dd class="badge primary">"New record"</dd> }
    <Rosette feat={feat} mark={mark} par={par}/>
  </div>
}
