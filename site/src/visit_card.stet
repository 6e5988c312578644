// The card that a visit's gate brings up.
import icons { Icon }
import widgets/dialog
import ./game
import ./leftovers { Settling }
import ./rosette { Rosette }
import ./rules/gardens
import ./rules/journey { Crossing }
import ./rules/progress { GardenNumber }
import ./rules/records { Best, Feat }
import ./rules/score { stones_text, time_text }
import ./save_notice { SaveNotice }

pub view VisitCard(crossing: Crossing, beaten: List<Feat>) {
  // Its buttons may appear under a thumb or the pointer, and Esc may have been meant as a pause.
  var has_settled = false

  <Settling has_settled={edit @has_settled}/>
  <dialog.AlertDialog
    class="visit-card"
    aria-label="Through the gate"
    on.close={if @has_settled { game.open_map() }}
    on.keydown.escape={if event.repeat or not @has_settled { event.prevent_default() }}
  >
    <SaveNotice/>
    <div class="stack">
      // The focus isn't given to a button, which a last tap of Space would press.
      <h2 tabindex="-1" autofocus>
        <small>"He has crossed "</small>{gardens.all[crossing.garden].name}
      </h2>
      <dl>
        for feat in Feat.all {
          <Result crossing={crossing} feat={feat} is_record={beaten.has(feat)}/>
        }
      </dl>
      <fieldset class="row" disabled={not @has_settled}>
        <button class="primary" on.click={game.visit(crossing.garden)}>"Try again"</button>
        if GardenNumber.of(crossing.garden + 1) is some(next) {
          <button on.click={game.visit(next)}>"Next garden"</button>
        }
        <button on.click={game.open_map()}><Icon name={icons.map}/>"Map"</button>
      </fieldset>
    </div>
  </dialog.AlertDialog>
}

view Result(crossing: Crossing, feat: Feat, is_record: Bool) {
  (score, par) = (crossing.score, gardens.all[crossing.garden].par)
  alone = Best { tenths: score.tenths, stones: score.stones, has_flower: crossing.has_flower }
  (label, outcome, aim) = match feat {
    :time => ("Time", time_text(score.tenths), "par {time_text(par.tenths)}")
    :stones => ("Stones", stones_text(score.stones), "par {stones_text(par.stones)}")
    :flower => ("Flower", if crossing.has_flower { "Picked" } else { "Missed" }, "for the hostess")
  }

  <div>
    <dt>{label}</dt>
    <dd class="result">{outcome}</dd>
    <dd class="par">{aim}</dd>
    if is_record { <dd class="badge primary">"New record"</dd> }
    if alone.has_rosette(feat, par) { <dd><Rosette feat={feat}/></dd> }
  </div>
}
