// The presses that are keeping his shades down. Times are in milliseconds on the page's clock,
// since ticks come in bunches, and faster while he's stone.

// A press counts for at least this many ticks. So a tap between two frames isn't lost, and nor is
// a spring that's asked for just before he lands.
pub const tap_ticks = 24

// `holder` names the key or the button, until that's let go.
type Press { holder: Text?, began: F64, held_for: F64 = 0.0, ticks: Int = 0, stones: Int = 0 }
  // A press that's shorter than a quarter of a second makes one stone at most.
  claim @stones <= 1 or @held_for >= 250.0

// The oldest is first.
pub type Presses { current: List<Press> = [] }

pub fn Presses.new() -> Presses { Presses {} }

pub fn Presses.lower_shades(self) -> Bool { not @current.is_empty() }

pub fn Presses.hold(edit self, holder: Str, now: F64) {
  // Its last release may never have been reported.
  @release(holder)
  @current.push(Press { holder, began: now })
}

// A press that's over as soon as it begins.
pub fn Presses.tap(edit self, now: F64) { @current.push(Press { holder: none, began: now }) }

pub fn Presses.release(edit self, holder: Str) {
  for edit press in @current {
    if press.holder == holder { press.holder = none }
  }
}

// Call this before each tick, with the time of the frame that it's in.
pub fn Presses.tick(edit self, now: F64) {
  @current.retain(press => press.holder is not none or press.ticks < tap_ticks)
  for edit press in @current {
    press.ticks += 1
    if press.holder is not none { press.held_for = max(press.held_for, now - press.began) }
  }
}

// Call this when a tick has made a stone, which counts against the newest press.
pub fn Presses.count_stone(edit self) {
  require @lower_shades()
  claim @current.sum(press => press.stones) == (old @current).sum(press => press.stones) + 1

  @current[@current.size - 1].stones += 1
}
