import widgets/dialog
import ./cards
import ./controls
import ./dawn/report { Dawn }
import ./game
import ./hotkeys
import ./hud { Hud }
import ./picker { Picker }
import ./stage { Stage }

fn hear_key(event: KeyEvent) {
  if game.phase == :playing { controls.press(event) }
  hotkeys.hear(event)
}

view Page() {
  <main class="dark" on.keydown={hear_key(event)} on.keyup={controls.release(event)}>
    <Stage/>
    match game.phase {
      :dusk => if game.is_very_first_night { <cards.Title/> } else { <cards.Dusk/> }
      :playing | :paused => <Hud/>
      :dawn | :looking_back => if game.on_show is some(record) { <Dawn last_night={record}/> }
      :ending => <cards.Ending/>
      :picking => <Picker ending={game.life}/>
    }
    if game.phase == :paused { <cards.Paused/> }
    <dialog.ConfirmDialog/>
  </main>
}
