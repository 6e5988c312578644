// How a feat is shown, with its par and its rosette, on the map and on a visit's card.
import ./rules/records { Feat, Mark }
import ./rules/score { Score, stones_text, time_text }

pub fn mark_text(mark: Mark) -> Text {
  match mark {
    :time(tenths) => time_text(tenths)
    :stones(count) => stones_text(count)
    :flower => "Picked"
  }
}

// The flower has no par.
pub fn par_text(feat: Feat, par: Score) -> Text? {
  match feat {
    :time => "par {time_text(par.tenths)}"
    :stones => "par {stones_text(par.stones)}"
    :flower => none
  }
}

// Draws nothing unless the mark has earned one.
pub view Rosette(feat: Feat, mark: Mark?, par: Score) {
  if mark is some(made) and made.earns_rosette(par) {
    <dd>
      <span class="rosette rosette-{feat.name}" role="img" aria-label="A rosette for {feat.prize}">
        <Ribbons/>
      </span>
    </dd>
  }
}

// They take the color of the text around them.
pub view Ribbons() {
  <svg viewBox="-15 -15 30 40" aria-hidden="true" fill="currentColor" stroke="#26202e">
    <path d="M-7 4L-12 21L-6 19L-2 24L2 6ZM7 4L12 21L6 19L2 24L-2 6Z" stroke-linejoin="round"/>
    for pleat in 0..12 { <circle cy="-10" r="3.6" transform="rotate({pleat * 30})"/> }
    <circle r="10.5" stroke="none"/>
    <circle r="7.8" fill="none" stroke="#fff8e7" stroke-width="1.4"/>
    <circle r="4.8" fill="#ffd257"/>
  </svg>
}
