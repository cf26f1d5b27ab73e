// The page that dawn brings: the map, and beside it each fox's story.
import icons { Icon }
import extra/zoomable { Zoom, Zoomable }
import widgets/tabs
import ../game
import ../portrait { Eggs, FoxFace }
import ../rules/fox { Name }
import ../words
import ./chart { Pin }
import ./map { ChaseMap, Legend, PinHead }
import ./record { Chase, Record }

pub view Dawn(last_night: Record) {
  var chosen: Name? = none
  live choices: List<Name?> = [none] + last_night.chases.map(past => some(past.name))
  live chases = last_night.chases.filter(past => @chosen is none or @chosen == past.name)
  live pins = chart.pins(@chases)

  // The sheet takes the focus, and not its button, since Space may still be held from the chase.
  <section class="dawn light" aria-label="The night's chases" tabindex="-1" autofocus>
    <header>
      <hgroup><p class="eyebrow">"Summer {last_night.life.summer()}"</p><h1>"Dawn"</h1></hgroup>
      <p class="lead">{words.night_summary(last_night)}</p>
      <Eggs count={last_night.life.eggs}/>
      if game.is_overtaken {
        <p class="overtaken" role="status">
          "Another tab has moved on, so this night doesn't count."
        </p>
      }
    </header>
    <tabs.Tabs
      id="foxes"
      aria-label="Foxes"
      items={@choices}
      selected={@chosen}
      on.select={@chosen = value}
    >
      view label(choice) { {choice?.title else "All night"} }
    </tabs.Tabs>
    <tabs.Panel id="foxes">
      <Replay key={@chosen} last_night={last_night} chases={@chases} pins={@pins}/>
      <div class="stories">
        for past in @chases key past.name {
          <Story past={past} pins={@pins.filter(pin => pin.name == past.name)}/>
        }
      </div>
    </tabs.Panel>
    <button class="primary" on.click={game.leave_map()}>"Go on"</button>
  </section>
}

// The map starts out complete, and can be wound back or played again.
view Replay(last_night: Record, chases: [Chase], pins: [Pin]) {
  live end = chases.sum(past => past.tracks.size)
  var moment: Int = @end
  var zoom = Zoom()
  live shown = chart.replay(chases, @moment)
  live captions = chart.captions(chases)

  action play() {
    restart if running

    if @moment >= @end { @moment = 0 }
    while @moment < @end {
      await sleep(40ms)
      @moment += 1
    }
  }

  <figure>
    <Zoomable label="The map" zoom={edit @zoom}>
      <ChaseMap
        plan={last_night.plan()}
        nest={last_night.life.nest()}
        hollow={last_night.life.hollow()}
        eggs={chart.eggs_at(chases, @moment)}
        chases={@shown}
        captions={@captions[..@shown.size]}
        pins={pins.filter(pin => pin.has_happened(@shown))}
        is_midway={@moment < @end}
        zoom={@zoom.scale}
      />
    </Zoomable>
    <div class="replay">
      <button on.click={if play.running { play.stop() } else { play() }}>
        <Icon name={if play.running { icons.pause } else { icons.play }}/>
        if play.running { "Stop" } else { "Replay" }
      </button>
      <input
        type="range"
        aria-label="Time of night"
        min="0"
        max={@end}
        value={edit @moment}
        on.input={play.stop()}
      />
    </div>
    <Legend has_hollow={last_night.life.hollow() is not none}/>
  </figure>
}

view Story(past: Chase, pins: [Pin]) {
  <article>
    <h2><FoxFace name={past.name} ears={:round}/>{past.name.title}</h2>
    <p>{words.outcome(past)}</p>
    if pins.is_empty() { <p><em>"He had no doubts."</em></p> }
    <ol>
      for pin in pins {
        <li>
          <svg viewBox="-32 -32 64 64"><PinHead pin={pin}/></svg>
          <span>{words.explanation(pin.doubt.cause)}</span>
          <small>"{pin.doubt.percent}% doubt"</small>
        </li>
      }
    </ol>
  </article>
}
