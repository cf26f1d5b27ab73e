// Which screen the game is on, and the ways that it moves to the next.
import ./controls
import ./cues
import ./dawn/record { Record }
import ./frames
import ./rules/life { Life }
import ./rules/summers { Pick, night_count }
import ./saves
import ./sound

// While she's `looking_back`, last night's map is open again. While she's `picking`, next
// summer's scrapes are on offer.
pub type Phase = dusk | playing | paused | dawn | looking_back | ending | picking

live saved = saves.open(on.outside_change: follow_other_tab())
pub live last_night: Record? = @saved.last_night
pub live best: Int? = @life.best_after(@saved.best)

// This is her life as it stood at dusk.
pub var life: Life = @saved.life
pub var tonight = @life.next_night()
pub var phase = opening_phase(@life)

// The night whose map is open.
pub var on_show: Record? = none

// Whether this is the dawn of a night that doesn't count.
pub var is_overtaken = false

pub live night_number = min(@life.nights_done + 1, night_count)
pub live is_very_first_night = @life.summer() == 1 and @night_number == 1
pub live plan = @life.plan(@night_number)

pub fn play() {
  if @phase is not :dusk | :paused { return }
  controls.release_all()
  sound.wake()
  @phase = :playing
}

pub fn pause() {
  if @phase == :playing { @phase = :paused }
}

pub fn look_back() {
  if @phase is not :dusk | :ending or @last_night is none { return }
  @on_show = @last_night
  @phase = :looking_back
}

// A map stays open whatever another tab does, and then leads to the saved life.
pub fn leave_map() {
  if @phase is :dawn | :looking_back { begin(@saved.life) }
}

pub fn come_back() {
  if @phase == :ending and @life.can_come_back() { @phase = :picking }
}

// The scrapes on offer stay open in the same way.
pub fn leave_picker() {
  if @phase == :picking { begin(@saved.life) }
}

pub fn nest_at(pick: Pick) {
  if @phase != :picking { return }
  @saved.keep_pick(@life.summer(), pick)
  leave_picker()
}

pub fn start_over() {
  @saved.start_over(@life)
  begin(Life {})
}

// Another tab's save is taken up between nights, and never in the middle of one.
fn follow_other_tab() {
  if @phase is :dusk | :ending { begin(@saved.life) }
}

fn begin(next: Life) {
  @life = next
  @tonight = next.next_night()
  @on_show = none
  @is_overtaken = false
  @phase = opening_phase(next)
}

fn opening_phase(next: Life) -> Phase {
  if next.is_summer_over() { :ending } else { :dusk }
}

task run_night {
  run while @phase == :playing

  await frames.tick_until(() => @tonight.is_over(), () => take_a_tick())
  break_dawn()
}

fn take_a_tick() {
  before = cues.audible(@tonight)
  @tonight.step(controls.take_wish())
  for cue in cues.between(before, cues.audible(@tonight)) { sound.play(cue) }
}

fn break_dawn() {
  dawn = Record(@life.after(@tonight), @tonight)
  @is_overtaken = not @saved.keep_night(@life, dawn)
  @on_show = dawn
  @phase = :dawn
}

task pause_when_away {
  loop {
    await Window.wait_for(["blur", "visibilitychange"])
    pause()
  }
}
