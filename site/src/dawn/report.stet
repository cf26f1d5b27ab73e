// The page that dawn brings: the map, and beside it each fox's story.
import extra/zoomable { Zoomable }
import widgets/tabs
import ../game
import ../look { coat }
import ../portrait { Eggs, FoxFace }
import ../rules/fox { Name }
import ../rules/night { Night }
import ../rules/visit { Visit }
import ../words
import ./chart { Pin }
import ./map { ChaseMap, Legend }

pub view Dawn(last_night: Night) {
  var chosen: Name? = none
  live choices: List<Name?> = [none] + last_night.finished.map(past => some(past.fox.name))
  live visits = last_night.finished.filter(past => @chosen is none or @chosen == past.fox.name)
  live pins = chart.pins(@visits)

  // The sheet takes the focus, and not its button, since Space may still be held from the chase.
  <section class="dawn light" aria-label="The night's chases" tabindex="-1" autofocus>
    <header>
      <h1>"Dawn"</h1>
      <p class="lead">{words.night_summary(game.night_number, last_night)}</p>
      <Eggs count={last_night.eggs}/>
    </header>
    <tabs.Tabs
      id="foxes"
      aria-label="Foxes"
      items={@choices}
      selected={@chosen}
      on.select={@chosen = value}
    >
      view label(choice) { {choice?.title else "All night"} }
    </tabs.Tabs>
    <tabs.Panel id="foxes">
      <figure>
        <Zoomable label="The map">
          <ChaseMap plan={game.plan} eggs={last_night.eggs} visits={@visits} pins={@pins}/>
        </Zoomable>
        <Legend/>
      </figure>
      <div class="stories">
        for past in @visits key past.fox.name {
          <Story past={past} pins={@pins.filter(pin => pin.name == past.fox.name)}/>
        }
      </div>
    </tabs.Panel>
    <button class="primary" on.click={game.leave_dawn()}>"Go on"</button>
  </section>
}

view Story(past: Visit, pins: [Pin]) {
  <article>
    <h2><FoxFace name={past.fox.name} ears={:round}/>{past.fox.name.title}</h2>
    <p>{words.outcome(past)}</p>
    if pins.is_empty() { <p><em>"He had no doubts."</em></p> }
    <ol>
      for pin in pins {
        <li>
          <b style.background-color={coat(pin.name)}>"{pin.number}"</b>
          <span>{words.explanation(pin.doubt.cause)}</span>
          <small>"{pin.doubt.percent}% doubt"</small>
        </li>
      }
    </ol>
  </article>
}
