// The keys that act once for each press, however long they're held.
import widgets/shortcuts { Command }
import ./game
import ./sound

type Shortcut = pause | mute

const commands: List<Command<Shortcut>> = [
  Command { id: :pause, label: "Pause or carry on", keys: "p" },
  Command { id: :pause, label: "Pause or carry on", keys: "escape" },
  Command { id: :mute, label: "Turn the sound on or off", keys: "m" },
]

var listener = shortcuts.Listener()

pub fn hear(event: KeyEvent) {
  // Each screen puts the focus on a button, which a held Enter would press in its turn.
  if event.repeat and event.key == "Enter" { event.prevent_default() }
  shortcut = @listener.press(event, commands) else return
  if event.repeat { return }
  match shortcut {
    :pause => if game.phase == :paused { game.play() } else { game.pause() }
    :mute => sound.toggle()
  }
}
