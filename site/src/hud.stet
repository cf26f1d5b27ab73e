// What's shown over the beach during a night.
import icons { Icon }
import ./coach
import ./game
import ./look { sign_of }
import ./portrait { Eggs, FoxFace }
import ./rules/fox { Fox }
import ./rules/summers { night_count }
import ./sound
import ./touch { TouchControls }

pub view Hud() {
  <div class="hud">
    // The layout gives this a row to itself, and the camera keeps the chase there.
    <div class="clearing"></div>
    <TouchControls/>
    <header class="glass">
      <strong>"Night {game.night_number} of {night_count}"</strong>
      <Eggs count={game.tonight.eggs}/>
    </header>
    <div class="tools">
      <button
        class="icon glass"
        aria-label={if sound.is_muted { "Turn the sound on" } else { "Turn the sound off" }}
        on.click={sound.toggle()}
      >
        <Icon name={if sound.is_muted { icons.volume_x } else { icons.volume_2 }}/>
      </button>
      <button class="icon glass" aria-label="Pause" on.click={game.pause()}>
        <Icon name={icons.pause}/>
      </button>
    </div>
    if game.tonight.visit is some(visit) { <FoxPanel hunter={visit.fox}/> }
    <p class="coach glass" role="status">{coach.advice(game.tonight)}</p>
  </div>
}

view FoxPanel(hunter: Fox) {
  live ears = sign_of(hunter.mind.attention.ears)

  <section class="fox-panel glass" aria-label="The fox">
    <FoxFace name={hunter.name} ears={@ears}/>
    <div>
      <small>"Fox {game.tonight.finished.size + 1} of {game.plan.arrivals.size}"</small>
      <h2>{hunter.name.title}</h2>
      <p style.color={@ears.color}>"Ears on {@ears.subject}"</p>
    </div>
    <div class="meters">
      <Meter
        label="Wants you"
        percent={as_percent(hunter.mind.pulls.bird)}
        color={look.Sign.bird.color}
      />
      <Meter
        label="Wants eggs"
        percent={as_percent(hunter.mind.pulls.nest)}
        color={look.Sign.nest.color}
      />
      <Meter label="Doubt" percent={hunter.mind.doubts.percent} color={look.doubt_color}/>
      if game.tonight.seconds_to_hold() is some(seconds) {
        <div class="countdown" role="timer">"Gives up in "<strong>"{seconds} s"</strong></div>
      }
    </div>
  </section>
}

fn as_percent(share: F64) -> Int { (share * 100.0).round().to_int_clamped() }

view Meter(label: Str, percent: Int, color: Literal) {
  <span aria-hidden="true">{label}</span>
  <div class="meter" role="meter" aria-label={label} aria-valuenow={percent}>
    <div style.width="{percent}%" style.background-color={color}></div>
  </div>
}
