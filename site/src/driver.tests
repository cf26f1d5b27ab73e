// Steps that the page tests share.
import json
import test_tabs { BrowserTab, becomes_true, css, open_blank_tab, open_tab, wait }
import ./art/camera { Band }
import ./rules/life { Life }
import ./rules/night { Night }
import ./rules/players { on_keyboard, straight_to_fish }
import ./rules/plover { Wish }

pub const doesnt_count = "Another tab has moved on, so this night doesn't count."

// A small window and a low frame rate keep a whole night quick to draw.
pub fn open_game() -> BrowserTab {
  tab = open_tab("/")
  tab.resize(1000, 600)
  tab.set_frame_rate(4)
  tab
}

pub fn start_game() -> BrowserTab {
  tab = open_game()
  tab.click("Begin the first night")
  tab
}

pub fn start_on_phone(width: Int, height: Int) -> BrowserTab {
  tab = open_blank_tab()
  tab.add_touch_screen()
  tab.resize(width, height)
  tab.visit("/")
  tab.set_frame_rate(4)
  tab.tap("Begin the first night")
  tab
}

pub fn resume(saved: Life) -> BrowserTab {
  tab = open_game()
  tab.store(:local, "season", json.encode(saved))
  tab.reload()
  tab.set_frame_rate(4)
  tab
}

pub fn resume_on_phone(saved: Life, width: Int, height: Int) -> BrowserTab {
  tab = open_blank_tab()
  tab.add_touch_screen()
  tab.resize(width, height)
  tab.visit("/")
  tab.store(:local, "season", json.encode(saved))
  tab.reload()
  tab.set_frame_rate(4)
  tab
}

pub fn all_that_is_saved(tab: BrowserTab) -> List<(Text, Text?)> {
  tab.stored_keys(:local).map(key => (key, tab.stored(:local, key)))
}

// The strip of the window that the night's panels leave for the chase.
pub fn clearing_in(tab: BrowserTab) -> Band {
  box = tab.bounding_box(css(".clearing"))
  Band { top: box.y, bottom: box.y + box.height }
}

pub fn wait_for_dawn(tab: BrowserTab) { expect becomes_true(3m, () => tab.is_visible("Dawn")) }

// Plays a night that has just begun, at the real keys. The stand-in player can't see the canvas, so
// it watches a twin of the night, which gets the same keys for each frame's 30 ticks.
pub fn act_out(tab: BrowserTab, edit twin: Night) {
  act_until(tab, edit twin, straight_to_fish, _ => false)
}

// The same for any player, stopping early at the first frame that `is_reached` accepts.
pub fn act_until(
  tab: BrowserTab,
  edit twin: Night,
  player: fn(Night) -> Wish,
  is_reached: fn(Night) -> Bool,
) {
  var held = List<Text>()
  for _ in 0..2000 {
    if twin.is_over() or is_reached(twin) { break }
    wish = on_keyboard(player(twin))
    keys = keys_for(wish)
    for key in held {
      if not keys.has(key) { tab.key_up(key) }
    }

    for key in keys {
      if not held.has(key) { tab.key_down(key) }
    }

    held = keys
    if wish.flies { tab.press("f") }
    for i in 0..30 { twin.step(Wish { ..wish, flies: wish.flies and i == 0 }) }
    wait(250ms)
  }

  for key in held { tab.key_up(key) }
}

fn keys_for(wish: Wish) -> List<Text> {
  var keys = List<Text>()
  if wish.heading.x != 0.0 {
    keys.push(if wish.heading.x < 0.0 { "left" } else { "right" })
  }

  if wish.heading.y != 0.0 {
    keys.push(if wish.heading.y < 0.0 { "up" } else { "down" })
  }

  if wish.drags_wing { keys.push("space") }
  keys
}
