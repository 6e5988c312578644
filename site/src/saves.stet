// What the browser remembers between visits.
import json { Json }
import storage
import ./rules/progress { Progress }

data Saved { unfinished: Progress? = none, finished: Progress? = none, best_ticks: Size? = none }
Saved is Json

live saved = storage.slot("basilisk", Saved {})

// The walk as it stood when he last came into a garden, unless he has arrived since.
pub live unfinished = @saved.value.unfinished

// The last walk that reached the party, from which its picture can be painted again.
pub live finished = @saved.value.finished
pub live best_ticks = @saved.value.best_ticks

pub fn keep(progress: Progress) { @saved.change(it => it.unfinished = progress) }

pub fn finish(progress: Progress) {
  ticks = progress.ticks
  @saved.change(it => {
    it = Saved { finished: progress, best_ticks: min(ticks, it.best_ticks else ticks) }
  })
}
