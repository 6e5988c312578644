// The presses that are keeping his shades down. Times are in milliseconds on the page's clock,
// since ticks come in bunches, and faster while he's stone.

// A press counts for at least this many ticks. So a tap between two frames isn't lost, and nor is
// a spring that's asked for just before he lands.
pub const tap_ticks = 24

// A press that has been held for this long sweeps: it petrifies one thing after another.
const sweep_after = 250.0

// `holder` names the key or the button, until that's let go.
pub type Press {
  pub readonly holder: Text?,
  pub readonly began: F64,
  pub readonly held_for: F64 = 0.0,
  pub readonly ticks: Int = 0,
  pub readonly stones: Int = 0,
}
  // A press that's shorter than a quarter of a second makes one stone at most.
  claim @stones <= 1 or @held_for >= 250.0
  claim @stones >= 0 and @held_for >= 0.0

fn Press.is_spent(self) -> Bool { not (@stones == 0 or @held_for >= sweep_after) }

// The oldest is first.
pub type Presses { pub readonly current: List<Press> = [] }

pub fn Presses.new() -> Presses { Presses {} }

pub fn Presses.lower_shades(self) -> Bool {
  claim result == (@current.size > 0)

  not @current.is_empty()
}

// Whether none of them may make a stone just now.
pub fn Presses.are_spent(self) -> Bool {
  claim result == every press in @current { press.stones > 0 and press.held_for < 250.0 }

  @current.all(press => press.is_spent())
}

// Whether they're the same presses, except that the holder has let go of any that it held.
spec fn are_released(before: [Press], after: [Press], holder: Str) -> Bool {
  after.size == before.size and every i, press in before {
    identical(
      after[i],
      if press.holder == holder { Press { ..press, holder: none } } else { press },
    )
  }
}

pub fn Presses.hold(edit self, holder: Str, now: F64) {
  // A new press counts afresh, whatever the others have done.
  claim not @are_spent()
  claim identical(@current[@current.size - 1], Press { holder, began: now })
  claim are_released(old @current, @current[..@current.size - 1], holder)

  // Its last release may never have been reported.
  @release(holder)
  @current.push(Press { holder, began: now })
}

// A press that's over as soon as it begins.
pub fn Presses.tap(edit self, now: F64) {
  claim not @are_spent()
  claim identical(@current, old @current + [Press { holder: none, began: now }])

  @current.push(Press { holder: none, began: now })
}

pub fn Presses.release(edit self, holder: Str) {
  claim are_released(old @current, @current, holder)

  for edit press in @current {
    if press.holder == holder { press.holder = none }
  }
}

// Call this before each tick, with the time of the frame that it's in.
pub fn Presses.tick(edit self, now: F64) {
  // A press lasts for as long as it's held, and for at least 0.12 seconds of play.
  spec kept = (old @current).filter(press => press.holder is not none or press.ticks < 24)
  claim @current.size == kept.size
  claim every i, was in kept {
    identical(@current[i], Press { ..was, ticks: was.ticks + 1, held_for: @current[i].held_for })
  }

  // It's timed only at a frame that finds it still held, and then from when it began.
  claim every i, was in kept {
    identical(@current[i].held_for, was.held_for)
      or (was.holder is not none and @current[i].held_for == now - was.began)
  }

  // One that has been held for a quarter of a second sweeps, however many stones it has made.
  claim every press in old @current {
    if press.holder is not none and now - press.began >= 250.0 { not @are_spent() }
  }

  @current.retain(press => press.holder is not none or press.ticks < tap_ticks)
  for edit press in @current {
    press.ticks += 1
    age = now - press.began
    if press.holder is not none and age > press.held_for { press.held_for = age }
  }
}

// The presses as they would be after one more tick.
pub fn Presses.after(self, now: F64) -> Presses {
  var next = copy self
  next.tick(now)
  next
}

// Call this when a tick has made a stone, which counts against the newest press that could make
// one.
pub fn Presses.count_stone(edit self) {
  proved require not @are_spent()
  claim @current.sum(press => press.stones) == (old @current).sum(press => press.stones) + 1
  claim @current.size == (old @current).size
  claim every i, was in old @current {
    is_newest = every later in (old @current)[i + 1..] { later.is_spent() }
    if is_newest and not was.is_spent() {
      identical(@current[i], Press { ..was, stones: was.stones + 1 })
    } else {
      identical(@current[i], was)
    }
  }

  newest = @current.find_last_where(press => not press.is_spent()) else panic("all are spent")
  @current[newest].stones += 1
}
