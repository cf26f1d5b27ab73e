// The page on which she picks next summer's scrape.
import icons { Icon }
import ./dawn/map { Hollow, Land, Scent, map_height, top }
import ./game
import ./rules/beach
import ./rules/life { Life }
import ./rules/point { Point }
import ./rules/summers { Pick, night_count }
import ./words

pub view Picker(ending: Life) {
  var chosen: Pick? = none
  live summer = ending.summer() + 1
  live winds = List.filled_by(night_count, i => summers.plan(@summer, i + 1).wind)

  <form
    class="picker light"
    aria-label="Next summer's scrape"
    on.submit={if @chosen is some(pick) { game.nest_at(pick) }}
  >
    <hgroup>
      <p class="eyebrow">"Summer {@summer}"</p>
      <h1>"Pick a scrape"</h1>
    </hgroup>
    <div class="beach" role="radiogroup" aria-label="Scrapes">
      <svg
        class="map"
        viewBox="0 {top} 2000 {map_height}"
        role="img"
        aria-label="The beach, with last summer's scrape"
      >
        <Land/>
        if @chosen is some(pick) {
          for i, wind in @winds key i {
            <Scent nest={summers.scrape(@summer, pick)} wind={wind}/>
          }
        }
        <Hollow place={ending.nest()}/>
      </svg>
      for i, pick in Pick.all key i {
        place = summers.scrape(@summer, pick)
        <input
          type="radio"
          name="scrape"
          aria-label={pick.title}
          autofocus={i == 0}
          checked={@chosen == pick}
          on.change={@chosen = pick}
          style.left="{100.0 * place.x / beach.width}%"
          style.top="{100.0 * (place.y - F64(top)) / F64(map_height)}%"
        />
      }
    </div>
    <div class="outlook">
      <p>
        "The dashed ring is last summer's scrape. "
        if @chosen is none {
          "Pick a gold one"<span class="for-keys">" with a click, Space or the arrows"</span>"."
        } else {
          "The pink is where each wind will carry the scent."
        }
      </p>
      <ol class="winds" aria-label="The coming winds">
        for i, wind in @winds key i { <Wind night={i + 1} wind={wind}/> }
      </ol>
    </div>
    <div class="row">
      <button class="primary" disabled={@chosen is none}>"Nest here"</button>
      <button type="button" class="ghost" on.click={game.leave_picker()}>"Back"</button>
    </div>
  </form>
}

view Wind(night: Int, wind: Point) {
  <li>
    <span class="arrow" style.rotate="{wind.angle().to_degrees().round()}deg">
      <Icon name={icons.arrow_right}/>
    </span>
    "Night {night}: {words.wind_name(wind)} wind"
  </li>
}
