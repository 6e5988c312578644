// The keys that aren't for moving him.
import widgets/shortcuts
import ./controls
import ./game
import ./sound

pub type Command = pause | restart | mute

pub const all: List<shortcuts.Command<Command>> = [
  shortcuts.Command { id: Command.pause, label: "Pause", keys: "escape" },
  shortcuts.Command { id: Command.restart, label: "Restart this garden", keys: "r" },
  shortcuts.Command { id: Command.mute, label: "Sound on or off", keys: "m" },
]

var listener = shortcuts.Listener()

pub fn press_key(event: KeyEvent) {
  // In play or in the pause menu, a key that moves him or his shades is never taken as a command.
  proved require not controls.has_key(event)

  command = @listener.press(event, all) else return
  if event.repeat { return }
  match command {
    :pause => game.pause()
    :restart => game.restart_garden()
    :mute => sound.toggle()
  }
}
