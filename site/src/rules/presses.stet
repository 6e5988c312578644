// The presses that are keeping his shades down. Times are in milliseconds on the page's clock,
// since ticks come in bunches, and faster while he's stone.

// A press counts for at least this many ticks. So a tap between two frames isn't lost, and nor is
// a spring that's asked for just before he lands.
pub const tap_ticks = 24

// A press that has been held for this long sweeps: it petrifies one thing after another.
const sweep_after = 250.0

// `holder` names the key or the button, until that's let go.
type Press { holder: Text?, began: F64, held_for: F64 = 0.0, ticks: Int = 0, stones: Int = 0 }
  // A press that's shorter than a quarter of a second makes one stone at most.
  claim @stones <= 1 or @held_for >= 250.0

fn Press.is_spent(self) -> Bool { not (@stones == 0 or @held_for >= sweep_after) }

// The oldest is first.
pub type Presses { current: List<Press> = [] }

pub fn Presses.new() -> Presses { Presses {} }

pub fn Presses.lower_shades(self) -> Bool { not @current.is_empty() }

// Whether none of them may make a stone just now.
pub fn Presses.are_spent(self) -> Bool { @current.all(press => press.is_spent()) }

pub fn Presses.hold(edit self, holder: Str, now: F64) {
  // A new press counts afresh, whatever the others have done.
  claim not @are_spent()

  // Its last release may never have been reported.
  @release(holder)
  @current.push(Press { holder, began: now })
}

// A press that's over as soon as it begins.
pub fn Presses.tap(edit self, now: F64) {
  claim not @are_spent()

  @current.push(Press { holder: none, began: now })
}

pub fn Presses.release(edit self, holder: Str) {
  for edit press in @current {
    if press.holder == holder { press.holder = none }
  }
}

// Call this before each tick, with the time of the frame that it's in.
pub fn Presses.tick(edit self, now: F64) {
  @current.retain(press => press.holder is not none or press.ticks < tap_ticks)
  for edit press in @current {
    press.ticks += 1
    age = now - press.began
    if press.holder is not none and age > press.held_for { press.held_for = age }
  }
}

// Call this when a tick has made a stone, which counts against the newest press that could make
// one.
pub fn Presses.count_stone(edit self) {
  require not @are_spent()
  claim @current.sum(press => press.stones) == (old @current).sum(press => press.stones) + 1

  newest = @current.find_last_where(press => not press.is_spent()) else panic("all are spent")
  @current[newest].stones += 1
}
