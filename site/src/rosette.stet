// The prize for a record at or under par, or for a flower.
import ./rules/records { Feat }

table prize_for(feat: Feat) -> Str {
  :time   => "the time"
  :stones => "the stones"
  :flower => "the flower"
}

pub view Rosette(feat: Feat) {
  <span class="rosette rosette-{feat.name}" role="img" aria-label="A rosette for {prize_for(feat)}">
    <Ribbons/>
  </span>
}

// They take the color of the text around them.
pub view Ribbons() {
  <svg viewBox="-15 -15 30 40" aria-hidden="true" fill="currentColor" stroke="#26202e">
    <path d="M-7 4L-12 21L-6 19L-2 24L2 6ZM7 4L12 21L6 19L2 24L-2 6Z" stroke-linejoin="round"/>
    for pleat in 0..12 { <circle cy="-10" r="3.6" transform="rotate({pleat * 30})"/> }
    <circle r="10.5" stroke="none"/>
    <circle r="7.8" fill="none" stroke="#fff8e7" stroke-width="1.4"/>
    <circle r="4.8" fill="#ffd257"/>
  </svg>
}
