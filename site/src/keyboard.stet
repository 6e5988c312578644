// Sorts the keys that are pressed in play or in the pause menu into controls and commands.
import ./commands
import ./controls
import ./game

// Whatever letter a keyboard gives it, a key that moves him or his shades does nothing else.
pub fn press_key(event: KeyEvent) {
  // This isn't covered by what `commands.press_key` requires, which takes `controls.has_key` at its
  // word. It goes by what the key really did.
  claim if controls.hold called { commands.press_key never called }

  if not controls.has_key(event) {
    commands.press_key(event)
  } else if game.phase == :playing {
    controls.press_key(event)
  }
}
