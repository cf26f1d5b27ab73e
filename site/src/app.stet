import widgets/dialog
import widgets/shortcuts { Command }
import ./cards
import ./controls
import ./dawn/report { Dawn }
import ./game
import ./hud { Hud }
import ./sound
import ./stage { Stage }

type Shortcut = pause | mute

const commands: List<Command<Shortcut>> = [
  Command { id: :pause, label: "Pause", keys: "p" },
  Command { id: :pause, label: "Pause", keys: "escape" },
  Command { id: :mute, label: "Turn the sound on or off", keys: "m" },
]

var listener = shortcuts.Listener()

fn hear_key(event: KeyEvent) {
  if game.phase == :playing { controls.press(event) }
  match @listener.press(event, commands) else return {
    :pause => game.pause()
    :mute => sound.toggle()
  }
}

view Page() {
  <main class="dark" on.keydown={hear_key(event)} on.keyup={controls.release(event)}>
    <Stage/>
    match game.phase {
      :dusk => if game.night_number == 1 { <cards.Title/> } else { <cards.Dusk/> }
      :playing | :paused => <Hud/>
      :dawn => <Dawn last_night={game.tonight}/>
      :ending => <cards.Ending/>
    }
    if game.phase == :paused { <cards.Paused/> }
    <dialog.ConfirmDialog/>
  </main>
}
