// Turns the browser's uneven frames into the game's equal ticks.
import ./rules/ticks { tick }

// A frame that takes more seconds than this counts as this long, so that a stall can't cost an egg.
const longest_frame = 0.25

// Each frame takes all the ticks that are due, until a frame ends with `is_done` true.
pub fn tick_until(is_done: fn() -> Bool, take_a_tick: fn()) {
  // Starting half a tick in keeps a frame's jitter from changing how many ticks it gets.
  var unspent = tick / 2.0
  var last_frame = await Window.next_frame()
  while not is_done() {
    now = await Window.next_frame()
    unspent += min((now - last_frame) / 1000.0, longest_frame)
    last_frame = now
    while unspent >= tick {
      take_a_tick()
      unspent -= tick
    }
  }
}
