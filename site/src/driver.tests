// Steps that the page tests share.
import json
import test_tabs { BrowserTab, becomes_true, open_blank_tab, wait }
import ./rules/life { Life }
import ./rules/night { Night }
import ./rules/players { limping_by, on_keyboard, straight_to_fish, wearing_him_out }
import ./rules/plover { Wish }
import ./rules/point { Point }
import ./rules/setups { fox_in, wary_sorrel }

pub const map_button = "Last night's map"
pub const doesnt_count = "Another tab has moved on, so this night doesn't count."

pub data Device { width: Int, height: Int, has_touch: Bool = false }

const laptop = Device { width: 1000, height: 600 }

// Painting the canvas takes most of a test's time. So this is for a test that plays whole nights,
// and doesn't care how they look.
pub const tiny = Device { width: 320, height: 240 }

pub fn phone(width: Int, height: Int) -> Device { Device { width, height, has_touch: true } }

// A low frame rate keeps a whole night quick too. Each frame then takes 30 ticks.
const frames_a_second = 4

// Tabs share their storage, so without `saved` this opens whatever another has left there.
pub fn open_game(saved: Life? = none, device: Device = laptop) -> BrowserTab {
  tab = open_blank_tab()
  if device.has_touch { tab.add_touch_screen() }
  tab.resize(device.width, device.height)
  if saved is some(life) { store_life(tab, life) }
  tab.visit("/")
  tab.set_frame_rate(frames_a_second)
  tab
}

// A new player opens the game, and begins her first night.
pub fn start_game(device: Device = laptop) -> BrowserTab {
  tab = open_game(device: device)
  button = "Begin the first night"
  if device.has_touch { tab.tap(button) } else { tab.click(button) }
  tab
}

// Use this to play on after a reload, which would otherwise forget the frame rate.
pub fn reload(tab: BrowserTab, saved: Life? = none) {
  if saved is some(life) { store_life(tab, life) }
  tab.reload()
  tab.set_frame_rate(frames_a_second)
}

// A page that's open takes this for another tab's save.
pub fn store_life(tab: BrowserTab, life: Life, is_heard: Bool = true) {
  tab.store(:local, "season", json.encode(life), is_heard: is_heard)
}

pub fn wait_for_dawn(tab: BrowserTab) { expect becomes_true(3m, () => tab.is_visible("Dawn")) }

// Plays a night that has just begun, at the real keys. The stand-in player can't see the canvas, so
// it watches a twin of the night, which gets the same keys for each frame's 30 ticks.
pub fn act_out(tab: BrowserTab, edit twin: Night) {
  act_until(tab, edit twin, straight_to_fish, _ => false)
}

// The same for any player, stopping early at the first frame that `is_reached` accepts.
pub fn act_until(
  tab: BrowserTab,
  edit twin: Night,
  player: fn(Night) -> Wish,
  is_reached: fn(Night) -> Bool,
) {
  var held = List<Text>()
  for _ in 0..2000 {
    if twin.is_over() or is_reached(twin) { break }
    wish = on_keyboard(player(twin))
    keys = keys_for(wish)
    for key in held {
      if not keys.has(key) { tab.key_up(key) }
    }

    for key in keys {
      if not held.has(key) { tab.key_down(key) }
    }

    held = keys
    if wish.flies { tab.press("f") }
    for i in 0..30 { twin.step(Wish { ..wish, flies: wish.flies and i == 0 }) }
    wait(250ms)
  }

  for key in held { tab.key_up(key) }
}

fn keys_for(wish: Wish) -> List<Text> {
  var keys = List<Text>()
  if wish.heading.x != 0.0 {
    keys.push(if wish.heading.x < 0.0 { "left" } else { "right" })
  }

  if wish.heading.y != 0.0 {
    keys.push(if wish.heading.y < 0.0 { "up" } else { "down" })
  }

  if wish.drags_wing { keys.push("space") }
  keys
}

fn is_far_chase(game: Night) -> Bool {
  game.visit?.fox is some(it)
    and it.place.x > 1570.0
    and it.mind.doubts.percent == 100
    and it.mind.attention.ears == :bird
    and it.mind.attention.course == :bird
    and it.gait == :walking
    and game.bird.pose == :limping
    and game.bird.rest_left == 0
}

// This plays night 2 until Sorrel is following her near (1600, 280), with a doubt of 100.
pub fn chased_at_full_doubt() -> (BrowserTab, Night) {
  tab = open_game(saved: wary_sorrel(), device: tiny)
  tab.click("Begin night 2")
  var twin = wary_sorrel().next_night()
  act_until(tab, edit twin, wearing_him_out, is_far_chase)
  expect twin.finished.is_empty() and fox_in(twin).place.distance_to(Point(1600.0, 280.0)) < 100.0
  (tab, twin)
}

// She limps about 100 from him for this many ticks, the first of which may be a takeoff.
pub fn limp_on(tab: BrowserTab, edit twin: Night, ticks: Int, flies: Bool = false) {
  start = fox_in(twin).mind.time
  act_until(
    tab,
    edit twin,
    now => Wish {
      ..limping_by(100.0, now),
      drags_wing: 90.0 < now.bird.place.distance_to(fox_in(now).place) < 130.0,
      flies: flies and fox_in(now).mind.time == start,
    },
    now => fox_in(now).mind.time >= start + ticks,
  )
}
