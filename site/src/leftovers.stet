// A screen can appear while a key or a finger is still busy with the one before. These keep such a
// leftover press from acting on it, and each screen has the one that suits how it's reached.
//
// - The party and a visit's card arrive unasked, while the player is still tapping. Even a new
//   press may be a leftover there, so they wait, by `settle`.
// - The pause menu is asked for, so a new press has to work at once. It ignores all that was down
//   before it opened, by `FreshKeys` and `ignore_earlier_touches`.
// - The map is asked for too, and there an arrow that's held should go on along the path. It
//   ignores only the repeats of the keys that would leave it, by `ignore_repeat`.
import browser

// Await this as a screen appears. It returns true once the player has had time to stop tapping.
pub fn settle() -> Bool {
  await sleep(2s)
  true
}

// The keys that have been pressed since a screen appeared. Any other was already down.
pub type FreshKeys { codes: Set<Text> = Set() }

pub fn FreshKeys.new() -> FreshKeys { FreshKeys {} }

// Returns whether the screen should heed this key. If not, the browser won't either.
pub fn FreshKeys.press(edit self, event: KeyEvent) -> Bool {
  if not event.repeat { _ = @codes.add(event.code) }
  is_fresh = @codes.has(event.code)
  if not is_fresh { event.prevent_default() }
  is_fresh
}

// Space would otherwise press the button that has the focus as it comes up.
pub fn FreshKeys.release(self, event: KeyEvent) {
  if not @codes.has(event.code) { event.prevent_default() }
}

// Call this as a dialog appears. A finger that was already down would otherwise tap whatever is now
// under it.
pub fn ignore_earlier_touches() {
  document.on_touchend(event => {
    if event.target?.as<browser.Element>()?.closest("dialog") is none { event.prevent_default() }
  })
}

// Returns true, and keeps the browser from acting on it, if it's a repeat of Esc, Enter or Space.
pub fn ignore_repeat(event: KeyEvent) -> Bool {
  is_leftover = event.repeat and event.key is "Escape" | "Enter" | " "
  if is_leftover { event.prevent_default() }
  is_leftover
}
