// The state of the game, and the ways that it moves on.
import ./rules/plover { Wish }
import ./rules/season { Season }
import ./rules/ticks { tick }

pub var tonight = Season {}.next_night()

// A frame that comes later than this counts as this late, so that a stall can't cost an egg.
const longest_frame = 0.25

task play {
  // Starting half a tick in keeps a frame's jitter from changing how many ticks it gets.
  var unspent = tick / 2.0
  var last_frame = await Window.next_frame()
  while not @tonight.is_over() {
    now = await Window.next_frame()
    unspent += min((now - last_frame) / 1000.0, longest_frame)
    last_frame = now
    while unspent >= tick {
      @tonight.step(Wish {})
      unspent -= tick
    }
  }
}
