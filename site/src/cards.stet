// The words that stand over the beach while no night is being played.
import widgets/dialog
import ./game
import ./hotkeys
import ./look { Sign, coat, doubt_color }
import ./rules/life { clutch }
import ./rules/summers { night_count, summer_count }
import ./words

pub view Title() {
  <section class="story">
    <p class="eyebrow">"Summer 1 of {summer_count}"</p>
    <h1>"The Broken Wing Act"</h1>
    <p class="lead">"Four eggs, five nights, and nothing to fight a fox with but a limp."</p>
    <p>
      "Look easy to catch, and stay just ahead of him. Lead him away from the nest until he smells a washed-up fish, and he'll settle for that."
    </p>
    <Keys/>
    <button class="primary" autofocus on.click={game.play()}>"Begin the first night"</button>
  </section>
}

pub view Dusk() {
  <section class="story" class.crowded={game.life.summer() > 1 and game.plan.arrivals.size > 2}>
    <p class="eyebrow">
      "Summer {game.life.summer()} · Night {game.night_number} of {night_count}"
    </p>
    <h1>{game.plan.title}</h1>
    <p class="lead">{game.plan.forecast}</p>
    if words.shortage(game.plan) is some(warning) { <p class="shortage">{warning}</p> }
    <ul class="cast">
      for i, watcher in game.tonight.watchers key i {
        name = watcher.arrival.name
        tricks = watcher.memory.tricks.size
        <li style.border-color={coat(name)}>
          <strong>{name.title}</strong>" is {name.nature}. "
          if tricks == 0 {
            "He knows no tricks."
          } else {
            "He remembers {tricks.with_noun("trick", "tricks")}."
          }
          if watcher.memory.nest is not none { <em>" He knows where the nest is."</em> }
          if watcher.memory.old_scrape is not none {
            <em>" He remembers last summer's scrape."</em>
          }
        </li>
      }
    </ul>
    if game.tonight.watchers.any(watcher => not watcher.memory.tricks.is_empty()) {
      <p style.color={doubt_color}>
        "A blue feather marks each trick that a fox remembers. Limp there again, and he'll doubt you."
      </p>
    }
    <div class="row">
      <button class="primary" autofocus on.click={game.play()}>
        "Begin night {game.night_number}"
      </button>
      <LookBack/>
      <StartOver/>
    </div>
  </section>
}

view LookBack() {
  if game.last_night is not none {
    <button class="ghost" on.click={game.look_back()}>"Last night's map"</button>
  }
}

view StartOver() {
  <button class="ghost" on.click={await ask_to_start_over()}>"Start over"</button>
}

fn ask_to_start_over() {
  detail = "You'll go back to summer 1, with a new clutch and foxes who have never seen you."
  if await dialog.confirm("Give up this life?", detail: detail, accept: "Give it up") {
    game.start_over()
  }
}

pub view Ending() {
  live chicks = game.life.eggs

  <section class="story">
    if @chicks == 0 {
      <h1>"An empty scrape"</h1>
      <p class="lead">"The last egg went on night {game.life.nights_done}."</p>
      <p>
        "Plovers lay again. Meet each fox before he finds the scent, and fly only when you must."
      </p>
    } else {
      <h1>"{@chicks.with_noun("chick", "chicks")} on the shingle"</h1>
      <p class="lead">
        if @chicks == clutch {
          "Every egg hatched. It was a flawless run."
        } else {
          "{@chicks} of your {clutch} eggs hatched."
        }
      </p>
      <p>"There was never anything wrong with the wing."</p>
    }
    <Tally/>
    <div class="row">
      if game.life.can_come_back() {
        <button class="primary" autofocus on.click={game.come_back()}>
          "Come back next summer"
        </button>
        <LookBack/>
        <StartOver/>
      } else {
        <button class="primary" autofocus on.click={game.start_over()}>"Lay a new clutch"</button>
        <LookBack/>
      }
    </div>
  </section>
}

view Tally() {
  <dl class="tally" aria-label="Her chicks">
    for i, chicks in game.life.broods() key i {
      <div><dt>"Summer {i + 1}"</dt><dd>{chicks.with_noun("chick", "chicks")}</dd></div>
    }
    <div class="sum"><dt>"Total"</dt><dd>"{game.life.total()}"</dd></div>
    if game.best is some(best) {
      <div class="sum"><dt>"Best life"</dt><dd>"{best}"</dd></div>
    }
  </dl>
}

pub view Paused() {
  <dialog.Dialog
    class="paused"
    aria-label="Paused"
    on.close={game.play()}
    on.keydown={hotkeys.hear(event)}
  >
    <h2>"Paused"</h2>
    <Keys/>
    <Signs/>
    <button class="primary" autofocus on.click={game.play()}>"Carry on"</button>
  </dialog.Dialog>
}

view Signs() {
  <dl class="keys">
    <dt>"His ears"</dt>
    <dd>"They turn and change color a moment before he turns."</dd>
    <dt style.color={Sign.bird.color}>"Gold ring"</dt>
    <dd>"Limp inside it, the closer the better. Doubt shrinks it."</dd>
    <dt style.color="#ff7a66">"Red ring"</dt>
    <dd>"Any nearer, and he pounces."</dd>
    <dt style.color={Sign.nest.color}>"Pink haze"</dt>
    <dd>"The smell of the eggs, on the wind."</dd>
    <dt style.color={doubt_color}>"Blue feather"</dt>
    <dd>"He remembers a trick here, so limp somewhere else."</dd>
  </dl>
}

view Keys() {
  <dl class="keys">
    <dt class="for-keys"><kbd>"Arrows"</kbd>" or "<kbd>"WASD"</kbd></dt>
    <dt class="for-touch">"Slide a thumb"</dt>
    <dd>"Run. Too far ahead, and he loses interest."</dd>
    <dt class="for-keys">"Hold "<kbd>"Space"</kbd>" or "<kbd>"Z"</kbd></dt>
    <dt class="for-touch">"Hold "<kbd>"Drag wing"</kbd></dt>
    <dd>"Drag a wing. It's slow, and it tempts him."</dd>
    <dt class="for-keys"><kbd>"F"</kbd>" or "<kbd>"X"</kbd></dt>
    <dt class="for-touch">"Tap "<kbd>"Fly"</kbd></dt>
    <dd>"Fly clear. He'll doubt you for it."</dd>
  </dl>
}
