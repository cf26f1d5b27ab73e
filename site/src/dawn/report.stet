// The page that dawn brings: the map, and beside it each fox's story.
import icons { Icon }
import extra/zoomable { Zoomable }
import widgets/tabs
import ../game
import ../look { coat }
import ../portrait { Eggs, FoxFace }
import ../rules/fox { Name }
import ../rules/night { Night }
import ../rules/visit { Visit }
import ../words
import ./chart { Pin }
import ./map { ChaseMap, Legend }

pub view Dawn(last_night: Night) {
  var chosen: Name? = none
  live choices: List<Name?> = [none] + last_night.finished.map(past => some(past.fox.name))
  live visits = last_night.finished.filter(past => @chosen is none or @chosen == past.fox.name)
  live pins = chart.pins(@visits)

  // The sheet takes the focus, and not its button, since Space may still be held from the chase.
  <section class="dawn light" aria-label="The night's chases" tabindex="-1" autofocus>
    <header>
      <h1>"Dawn"</h1>
      <p class="lead">{words.night_summary(game.night_number, last_night)}</p>
      <Eggs count={last_night.eggs}/>
    </header>
    <tabs.Tabs
      id="foxes"
      aria-label="Foxes"
      items={@choices}
      selected={@chosen}
      on.select={@chosen = value}
    >
      view label(choice) { {choice?.title else "All night"} }
    </tabs.Tabs>
    <tabs.Panel id="foxes">
      <Replay key={@chosen} visits={@visits} pins={@pins}/>
      <div class="stories">
        for past in @visits key past.fox.name {
          <Story past={past} pins={@pins.filter(pin => pin.name == past.fox.name)}/>
        }
      </div>
    </tabs.Panel>
    <button class="primary" on.click={game.leave_dawn()}>"Go on"</button>
  </section>
}

// The map starts out complete, and can be wound back or played again.
view Replay(visits: [Visit], pins: [Pin]) {
  live end = visits.sum(past => past.tracks.size)
  var moment: Int = @end
  live shown = chart.replay(visits, @moment)

  action play() {
    restart if running

    if @moment >= @end { @moment = 0 }
    while @moment < @end {
      await sleep(40ms)
      @moment += 1
    }
  }

  <figure>
    <Zoomable label="The map">
      <ChaseMap
        plan={game.plan}
        eggs={chart.eggs_at(visits, @moment)}
        visits={@shown}
        pins={pins.filter(pin => pin.has_happened(@shown))}
        is_midway={@moment < @end}
      />
    </Zoomable>
    <div class="replay">
      <button on.click={if play.running { play.stop() } else { play() }}>
        <Icon name={if play.running { icons.pause } else { icons.play }}/>
        if play.running { "Stop" } else { "Replay" }
      </button>
      <input
        type="range"
        aria-label="Time of night"
        min="0"
        max={@end}
        value={edit @moment}
        on.input={play.stop()}
      />
    </div>
    <Legend/>
  </figure>
}

view Story(past: Visit, pins: [Pin]) {
  <article>
    <h2><FoxFace name={past.fox.name} ears={:round}/>{past.fox.name.title}</h2>
    <p>{words.outcome(past)}</p>
    if pins.is_empty() { <p><em>"He had no doubts."</em></p> }
    <ol>
      for pin in pins {
        <li>
          <b style.background-color={coat(pin.name)}>"{pin.number}"</b>
          <span>{words.explanation(pin.doubt.cause)}</span>
          <small>"{pin.doubt.percent}% doubt"</small>
        </li>
      }
    </ol>
  </article>
}
