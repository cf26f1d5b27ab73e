import test_tabs { BrowserTab, css, wait }
import ./driver { open_game, start_game, tiny, wait_for_dawn }
import ./readings { clearing_in }
import ./rules/life { Life }
import ./rules/plover { Wish }
import ./rules/point { Point }
import ./rules/setups { dusk_of, fresh_night }
import ./shot

with test_tabs

// Where a place is drawn 1.75 seconds into the night, as the view makes room for the fox.
fn early_pixel(tab: BrowserTab, place: Point) -> Point {
  var twin = fresh_night(1)
  for _ in 0..210 { twin.step(Wish {}) }
  shot.of_chase(twin).camera(Point(1000.0, 600.0), clearing_in(tab)).to_screen(place)
}

test "the plover stands in the middle of a moonlit beach" {
  set_time_limit(120s)
  tab = start_game()
  wait(1750ms)
  bird = tab.color_at(css("canvas"), 500.0, early_pixel(tab, Point(1046.0, 626.0)).y)
  shingle = tab.color_at(css("canvas"), 350.0, 200.0)
  expect (bird.r, bird.g, bird.b) == (194, 162, 122)
  expect shingle.b > shingle.r
}

test "the scent is drawn downwind of the nest, and not upwind" {
  set_time_limit(120s)
  tab = start_game()
  wait(1750ms)
  pinkness = [600.0, 330.0].map(x => {
    color = tab.color_at(css("canvas"), x, early_pixel(tab, Point(1046.0, 601.0)).y)
    color.r - color.g
  })

  expect pinkness[0] > 5 and pinkness[1] < 0
}

test "she drags her wing for as long as either of its keys is held" {
  set_time_limit(120s)
  tab = start_game()
  tab.key_down("space")
  tab.key_down("z")
  tab.key_up("space")
  wait(1s)
  expect tab.name_of(css("canvas")) == "A plover on a shingle beach, dragging a wing"
  tab.key_up("z")
  wait(500ms)
  expect tab.name_of(css("canvas")) == "A plover on a shingle beach, looking well"
}

// She runs for a second with each of these keys, and then flies. This gives her trails at dawn.
fn trails_after(running_keys: [Str], flying_key: Str) -> List<Text?> {
  tab = open_game(saved: Life {}, device: tiny)
  tab.click("Begin the first night")
  for key in running_keys {
    tab.key_down(key)
    wait(1s)
    tab.key_up(key)
  }

  tab.press(flying_key)
  wait_for_dawn(tab)
  expect tab.count(css(".pin")) == 1 and tab.texts(css(".stories li span")) == ["Saw you fly"]
  trails = [".pose-sound:nth-child(1 of .pose-sound)", ".pose-flying"].map(
    trail => tab.attribute(css(".map {trail}"), "points")
  )
  tab.close()
  trails
}

test "WASD and X do just what the arrows and F do" {
  set_time_limit(120s)
  by_letters = trails_after(["w", "a", "s", "d"], "x")
  expect not by_letters.has(none)
  expect by_letters == trails_after(["up", "left", "down", "right"], "f")
}

test "with Ctrl, Alt or Meta held, X doesn't make her fly" {
  set_time_limit(120s)
  tab = start_game()
  tab.press(each("ctrl+x", "alt+x", "meta+x"))
  wait(750ms)
  expect tab.name_of(css("canvas")).ends_with("looking well")
  tab.press("x")
  wait(500ms)
  expect tab.name_of(css("canvas")).ends_with("in flight")
}

test "holding the key down makes just one flight" {
  set_time_limit(120s)
  tab = start_game()
  tab.key_down("f")
  wait(750ms)
  expect tab.name_of(css("canvas")).ends_with("in flight")
  wait(2s)
  tab.key_repeat("f")
  wait(500ms)
  expect tab.name_of(css("canvas")).ends_with("looking well")
}

test "a pause holds the night, and a key that's let go meanwhile doesn't stick" {
  set_time_limit(120s)
  tab = start_game()
  tab.key_down("z")
  tab.press(each("p", "escape"))
  tab.key_up("z")
  wait(30s)
  tab.click("Carry on")
  wait(1s)
  expect tab.name_of(css("canvas")).ends_with("looking well")
  expect not tab.is_visible("Dawn")
}

test "P pauses and carries on, and the keys work again afterward" {
  set_time_limit(120s)
  tab = start_game()
  tab.press("p")
  expect tab.is_visible("Carry on")
  tab.press("p")
  tab.key_down("space")
  wait(500ms)
  expect not tab.is_visible("Carry on") and tab.name_of(css("canvas")).ends_with("dragging a wing")
}

test "holding Escape leaves the game paused" {
  set_time_limit(120s)
  tab = start_game()
  tab.key_down("escape")
  tab.key_repeat("escape")
  tab.key_up("escape")
  expect tab.is_visible("Carry on")
}

fn expect_one_press(tab: BrowserTab, key: Str, result: Str) {
  tab.key_down(key)
  for _ in 0..4 {
    expect tab.is_visible(result) and tab.is_visible("Carry on") == (result == "Carry on")
    tab.key_repeat(key)
  }

  tab.key_up(key)
}

test "on every screen, a key that's held counts as one press" {
  set_time_limit(5m)
  tab = open_game(saved: Life { nights_done: 4, eggs: 1 })
  tab.focus("Start over")
  expect_one_press(tab, "enter", "Give it up")
  expect_one_press(tab, "escape", "Begin night 5")
  tab.click("Begin night 5")
  expect_one_press(tab, "m", "Turn the sound on")
  for key in ["p", "escape", "enter"] {
    tab.focus("Pause")
    expect_one_press(tab, key, "Carry on")
    expect_one_press(tab, key, "Pause")
  }

  wait_for_dawn(tab)
  tab.focus("Go on")
  expect_one_press(tab, "enter", "An empty scrape")
  expect_one_press(tab, "enter", "Pick a scrape")
  tab.press("space")
  expect_one_press(tab, "enter", "Begin night 1")
}

test "at her last ending too, a key that's held counts as one press" {
  set_time_limit(120s)
  tab = open_game(saved: Life { ..dusk_of(5, :west), nights_done: 5 })
  expect_one_press(tab, "enter", "Begin the first night")
}

test "a pause hears the same shortcuts as the night" {
  set_time_limit(120s)
  tab = start_game()
  for key in ["p", "ctrl+p", "m"] { tab.press(key) }
  expect tab.is_visible("Carry on")
  tab.press("escape")
  expect not tab.is_visible("Carry on") and tab.is_visible("Turn the sound on")
}

test "Space that's still held at dawn doesn't skip the map" {
  set_time_limit(120s)
  tab = start_game()
  tab.key_down("down")
  tab.key_down("space")
  wait_for_dawn(tab)
  tab.key_repeat("space")
  tab.key_up("space")
  expect tab.is_visible("Dawn")
}

test "no run of clicks breaks the page" {
  set_time_limit(120s)
  start_game().run_random_steps(40)
}

test "the game pauses when the player goes to another tab" {
  set_time_limit(120s)
  tab = start_game()
  tab.hide()
  tab.show()
  expect tab.is_visible("Carry on")
}
