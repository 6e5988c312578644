// What the browser remembers between visits.
import json { Json }
import storage
import ./rules/progress { Progress }

data Saved { unfinished: Progress? = none, best_ticks: Size? = none }
Saved is Json

live saved = storage.slot("basilisk", Saved {})

// The walk as it stood when he last came into a garden, unless he has arrived since.
pub live unfinished = @saved.value.unfinished
pub live best_ticks = @saved.value.best_ticks

pub fn keep(progress: Progress) { @saved.change(it => it.unfinished = progress) }

pub fn finish(ticks: Size) {
  @saved.change(it => it = Saved { best_ticks: min(ticks, it.best_ticks else ticks) })
}
