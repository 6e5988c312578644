// What the browser remembers from one day to the next.
import json { Json }
import storage
import ./rules/gardens
import ./rules/journey { Crossing }
import ./rules/outings { Outings }
import ./rules/progress { GardenNumber, Progress }
import ./rules/records { Feat, Records }

data Saved {
  unfinished: Progress? = none,
  finished: Progress? = none,
  best_ticks: Size? = none,
  // A version of the game that keeps no records leaves this out whenever it saves.
  keeps_records: Bool = false,
}

Saved is Json

fn Saved.reached(self) -> GardenNumber {
  has_arrived = @finished is not none or @best_ticks is not none
  if has_arrived { gardens.all.size - 1 } else { @unfinished?.garden else 0 }
}

// Since there have been records, a flower has had to leave by the gate to count.
fn Saved.early_flowers(self) -> List<GardenNumber> {
  if @keeps_records { return [] }
  (@unfinished?.flowers else []) + (@finished?.flowers else [])
}

live saved = storage.slot("basilisk", Saved {}, shows_notice: false)

// These are saved apart from the walks, so a visit never writes over a walk, and a tab that still
// has the earlier game never writes over a record.
live record_book = storage.slot("basilisk-records", Records(), shows_notice: false)

// The walk as it stood when he last came into a garden, unless he has arrived since.
pub live unfinished = @saved.value.unfinished

// The last walk that reached the party, from which its picture can be painted again.
pub live finished = @saved.value.finished
pub live best_ticks = @saved.value.best_ticks
pub live records = @record_book.value
pub live has_failed = @saved.has_failed or @record_book.has_failed

// Gives the records whatever the saved walks have earned.
fn credit_walks() {
  @saved.read_again()
  (reached, flowers) = (@saved.value.reached(), @saved.value.early_flowers())
  if @records.is_open(reached) and flowers.all(garden => @records.best(garden).has_flower) {
    return
  }

  @record_book.change(it => it.credit(reached, flowers))
}

task follow_walks {
  restart on @saved.value

  credit_walks()
}

// Only this and `finish` save a walk, the picture or the best time, and neither can during a visit.
pub fn keep(outings: Outings) {
  proved require not outings.is_visiting()

  progress = outings.walk.progress

  // This may replace a walk that the page hasn't yet heard of.
  credit_walks()
  @saved.change(it => it = Saved { ..it, unfinished: progress, keeps_records: true })
}

pub fn finish(outings: Outings) {
  proved require not outings.is_visiting()

  progress = outings.walk.progress
  credit_walks()
  @saved.change(it => {
    best = min(progress.ticks, it.best_ticks else progress.ticks)
    it = Saved { finished: progress, best_ticks: best, keeps_records: true }
  })
}

// Returns the records that the crossing has beaten, counting those that other tabs have set.
pub fn enter(crossing: Crossing) -> List<Feat> { @record_book.change(it => it.enter(crossing)) }
