// The state of the game, and the ways that it moves on.
import storage
import ./controls
import ./cues
import ./dawn/record { Record }
import ./rules/life as life { Life }
import ./rules/summers { Pick, night_count }
import ./rules/ticks { tick }
import ./sound

// While she's `looking_back`, last night's map is open again. While she's `picking`, next
// summer's scrapes are on offer.
pub type Phase = dusk | playing | paused | dawn | looking_back | ending | picking

// The life is saved at each dawn and each pick. Another tab's save is taken up between nights,
// and never in the middle of one.
live saved = storage.slot("season", Life {}, on.outside_change: follow_other_tab())

// The latest night's map is saved apart from the life, so that no trouble with it can cost that.
const map_key = "map"
live saved_map = storage.slot<Record?>(map_key, none, shows_notice: false)

// A map counts only beside the very life that its night left.
pub live last_night: Record? = if @saved_map.value?.life == @saved.value {
  @saved_map.value
} else {
  none
}

// The best total outlasts the life that set it, so it's saved apart too.
live saved_best = storage.slot<Int?>("best", none)
pub live best: Int? = @life.best_after(@saved_best.value)

// This is the life as it stood at dusk.
pub var life: Life = @saved.value
pub var tonight = @life.next_night()
pub var phase = opening_phase(@life)

// The night whose map is open.
pub var on_show: Record? = none

// Whether this is the dawn of a night that doesn't count.
pub var is_overtaken = false

pub live night_number = min(@life.nights_done + 1, night_count)
pub live is_very_first_night = @life.summer() == 1 and @night_number == 1
pub live plan = @life.plan(@night_number)

pub fn play() {
  if @phase is not :dusk | :paused { return }
  controls.release_all()
  sound.wake()
  @phase = :playing
}

pub fn pause() {
  if @phase == :playing { @phase = :paused }
}

pub fn look_back() {
  if @phase is not :dusk | :ending or @last_night is none { return }
  @on_show = @last_night
  @phase = :looking_back
}

// A map stays open whatever another tab does, and then leads to the saved life.
pub fn leave_map() {
  if @phase is :dawn | :looking_back | :picking { begin(@saved.value) }
}

pub fn come_back() {
  if @phase == :ending and @life.can_come_back() { @phase = :picking }
}

// If another tab has picked first, its scrape stands, and so does any map that it has saved since.
pub fn nest_at(pick: Pick) {
  if @phase != :picking { return }
  summer = @life.summer()
  @saved.read_again()
  if @saved.value.awaits_pick_after(summer) {
    drop_map()
    @saved.change(it => it.confirm_pick(summer, pick))
  }

  begin(@saved.value)
}

fn follow_other_tab() {
  if @phase is :dusk | :ending { begin(@saved.value) }
}

pub fn start_over() {
  given_up = @life
  drop_map()
  @saved.set(Life {})

  // Her last dawn has done this already, unless there was no room then.
  keep_best(given_up)
  begin(Life {})
}

fn begin(next: Life) {
  @life = next
  @tonight = next.next_night()
  @on_show = none
  @is_overtaken = false
  @phase = opening_phase(next)
}

fn opening_phase(life: Life) -> Phase {
  if life.is_summer_over() { :ending } else { :dusk }
}

// A frame that takes more seconds than this counts as this long, so that a stall can't cost an egg.
const longest_frame = 0.25

task run_night {
  run while @phase == :playing

  // Starting half a tick in keeps a frame's jitter from changing how many ticks it gets.
  var unspent = tick / 2.0
  var last_frame = await Window.next_frame()
  while not @tonight.is_over() {
    now = await Window.next_frame()
    unspent += min((now - last_frame) / 1000.0, longest_frame)
    last_frame = now
    while unspent >= tick {
      take_a_tick()
      unspent -= tick
    }
  }

  next = @life.after(@tonight)
  @is_overtaken = not save(next)
  @on_show = Record(next, @tonight)
  if not @is_overtaken {
    keep_best(next)
    @saved_map.set(@on_show)
  }

  @phase = :dawn
}

// If another tab has changed the life since dusk, that and its map stand, and this gives false.
// A save that the browser refuses still changes this tab's slot, so her next night counts too.
fn save(next: Life) -> Bool {
  dusk = @life
  @saved.read_again()
  @saved_map.read_again()
  if @saved.value != dusk { return false }

  // The old map goes first, in case the life needs its room.
  drop_map()
  @saved.change(it => it.confirm_night(dusk, next))
}

fn keep_best(life: Life) {
  if life.is_finished() { @saved_best.change(it => it = life.best_after(it)) }
}

// Saving over a map that can't be read would leave a copy of it, so this removes the key.
fn drop_map() { _ = Storage.set(:local, map_key, none) }

fn take_a_tick() {
  before = cues.audible(@tonight)
  @tonight.step(controls.take_wish())
  for cue in cues.between(before, cues.audible(@tonight)) { sound.play(cue) }
}

task pause_when_away {
  loop {
    await Window.wait_for(["blur", "visibilitychange"])
    pause()
  }
}
