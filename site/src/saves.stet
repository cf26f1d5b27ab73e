// What the browser keeps, and every tab shares: her life, its latest map and her best total.
import storage
import ./dawn/record { Record }
import ./rules/life { Life }
import ./rules/summers { Pick }

// A life was once called a season, and earlier saves have to open.
const life_key = "season"
const map_key = "map"

// `on.outside_change` hears that another tab has saved a life.
pub helper open(on.outside_change) {
  // This is saved at each dawn and each pick. A save that the browser refuses still changes this
  // tab's slot, so she can play on.
  live life_slot = storage.slot(life_key, Life {}, on.outside_change: on.outside_change())

  // The map is saved apart from the life, so that no trouble with it can cost that.
  live map_slot = storage.slot<Record?>(map_key, none, shows_notice: false)

  // The best total outlasts the life that set it, so it's saved apart too.
  live best_slot = storage.slot<Int?>("best", none)

  pub live life: Life = @life_slot.value
  pub live best: Int? = @best_slot.value

  // A map counts only beside the very life that its night left.
  pub live last_night: Record? = if @map_slot.value?.life == @life { @map_slot.value } else { none }

  // This is all that a dawn saves, and it gives whether the night counts. If another tab has
  // changed the life since `dusk`, that life stands, and so do its map and the best.
  pub fn keep_night(dusk: Life, dawn: Record) -> Bool {
    @life_slot.read_again()
    @map_slot.read_again()
    if not @life_slot.value.awaits_night_from(dusk) { return false }

    // The old map goes first, in case the life needs its room.
    drop_map()
    if not @life_slot.change(it => it.confirm_night(dusk, dawn.life)) { return false }
    keep_best(dawn.life)
    @map_slot.set(copy dawn)
    true
  }

  // If another tab has picked first, its scrape stands, and so does any map that it has saved
  // since.
  pub fn keep_pick(summer: Int, pick: Pick) {
    @life_slot.read_again()
    if not @life_slot.value.awaits_pick_after(summer) { return }
    drop_map()
    @life_slot.change(it => it.confirm_pick(summer, pick))
  }

  pub fn start_over(given_up: Life) {
    drop_map()
    @life_slot.set(Life {})

    // Her last dawn has done this already, unless there was no room then.
    keep_best(given_up)
  }

  fn keep_best(ended: Life) {
    if ended.is_finished() { @best_slot.change(it => it = ended.best_after(it)) }
  }
}

// Saving over a map that can't be read would leave a copy of it, so this removes the key.
fn drop_map() { _ = Storage.set(:local, map_key, none) }
