// Tells of a record that's beaten on a walk.
import ./rules/gardens
import ./rules/journey { Crossing }
import ./rules/records { Feat }
import ./rules/score { stones_text, time_text }

pub var latest: Text? = none

pub fn headline(crossing: Crossing, beaten: [Feat]) -> Text {
  feats = beaten.map(feat => match feat {
    :time => time_text(crossing.score.tenths)
    :stones => stones_text(crossing.score.stones)
    :flower => "its flower"
  })

  records = if beaten.size == 1 { "A new record" } else { "New records" }
  "{records} for {gardens.all[crossing.garden].name}: {feats.join(", ")}"
}

pub action announce(text: Text) {
  restart if running

  @latest = text
  await sleep(4s)
  @latest = none
}
