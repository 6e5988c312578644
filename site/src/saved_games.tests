// Puts what today's game would have saved in a tab's storage. As in all the page tests, the first
// garden is number 1. The types here are apart from the game's own, so a change to what it reads
// fails a test. Saves from earlier versions are written out in saves.tests.
import json { Json }
import test_tabs { BrowserTab }

pub data Sculpture { garden: Int, id: Int, age: Int = 5 }
pub Sculpture is Json

pub const snail_sculpture = Sculpture { garden: 1, id: 4 }

pub data Walk {
  garden: Int,
  ticks: Int = 0,
  flowers: List<Int> = [],
  sculptures: List<Sculpture> = [],
  self_portraits: Int = 0,
  tumbles: Int = 0,
}

pub Walk is Json

fn Walk.counted_from_zero(self) -> Walk {
  Walk {
    ..self,
    garden: @garden - 1,
    flowers: @flowers.map(garden => garden - 1),
    sculptures: @sculptures.map(made => Sculpture { ..made, garden: made.garden - 1 }),
  }
}

data Walks { unfinished: Walk?, finished: Walk?, best_ticks: Int?, keeps_records: Bool = true }
Walks is Json

pub fn save_walks(
  tab: BrowserTab,
  unfinished: Walk? = none,
  finished: Walk? = none,
  best_ticks: Int? = none,
) {
  walks = Walks {
    unfinished: unfinished?.counted_from_zero(),
    finished: finished?.counted_from_zero(),
    best_ticks,
  }

  tab.store(:local, "basilisk", json.encode(walks))
}

pub data Best { tenths: Int? = none, stones: Int? = none, has_flower: Bool = false }
pub Best is Json

data Book { furthest: Int, bests: List<(Int, Best)> }
Book is Json

// `open` is how many gardens are open, and each of `bests` comes after its garden's number.
pub fn save_records(
  tab: BrowserTab,
  open: Int = 1,
  bests: [(Int, Best)] = [],
  is_heard: Bool = true,
) {
  book = Book { furthest: open - 1, bests: bests.map(((garden, best)) => (garden - 1, best)) }
  tab.store(:local, "basilisk-records", json.encode(book), is_heard: is_heard)
}
