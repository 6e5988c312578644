// The keys that aren't for moving him.
import widgets/shortcuts
import ./game
import ./sound

pub type Command = pause | restart | mute

pub const all: List<shortcuts.Command<Command>> = [
  shortcuts.Command { id: Command.pause, label: "Pause", keys: "escape" },
  shortcuts.Command { id: Command.restart, label: "Restart this garden", keys: "r" },
  shortcuts.Command { id: Command.mute, label: "Sound on or off", keys: "m" },
]

var listener = shortcuts.Listener()

pub fn press_key(event: KeyEvent) {
  command = @listener.press(event, all) else return
  if event.repeat { return }
  match command {
    :pause => game.pause()
    :restart => game.restart_garden()
    :mute => sound.toggle()
  }
}
