// Last night's map, opened again from a dusk or the ending.
import random
import test_tabs { BoundingBox, BrowserTab, css, role, wait }
import ./driver { doesnt_count, map_button, open_game, reload, start_game, tiny, wait_for_dawn }
import ./readings { all_that_is_saved, saved_life }
import ./rules/life { Life }
import ./rules/setups { wary_life }

with test_tabs

// Every word on the dawn's sheet, and the place of every mark on its map.
type Sheet = (List<Text>, List<BoundingBox>)

fn sheet(tab: BrowserTab) -> Sheet {
  words = tab.texts(css(".dawn *")) + [tab.name_of(css(".eggs"))]
  (words, tab.bounding_boxes(css(".map > :not(pattern), .map g > *")))
}

// The sheet under each of its tabs, both complete and partway through the replay.
fn every_sheet(tab: BrowserTab) -> List<Sheet> {
  var sheets = List<Sheet>()
  for title in tab.texts(role(:tab)) {
    tab.click(role(:tab, title))
    sheets.push(sheet(tab))
    tab.type("Time of night", "60")
    sheets.push(sheet(tab))
  }

  sheets
}

test "after a reload, night 2's dusk still has night 1's map" {
  set_time_limit(120s)
  tab = start_game()
  wait_for_dawn(tab)
  tab.click("Go on")
  tab.reload()
  tab.click(map_button)
  expect tab.is_visible("Night 1 is over, and it cost you 1 egg.")
    and tab.name_of(css(".eggs")) == "3 of 4 eggs"
  expect tab.attribute(css(".map .scent"), "transform")?.contains("rotate(-16.26") == true
  expect tab.count(css(".map [transform^='translate(1860 880)']")) == 1
  expect tab.count(css(".map [transform^='translate(150 870)']")) == 1
  expect tab.count(css(".map .nest path")) == 3
  tab.type("Time of night", "0")
  expect tab.count(css(".map .nest path")) == 4

  tab.click("Go on")
  tab.click("Begin night 2")
  expect tab.name_of(css(".eggs")) == "3 of 4 eggs"
}

test "a reload halfway through night 3 leaves night 2's map just as its dawn showed it" {
  set_time_limit(5m)
  tab = open_game(saved: Life { ..wary_life(), nights_done: 1 })
  tab.click("Begin night 2")
  tab.key_down("up")
  tab.key_down("space")
  wait(8s)
  tab.press("f")
  tab.key_up("space")
  tab.key_up("up")
  wait_for_dawn(tab)
  expect tab.count(css(".pin")) >= 3
  at_dawn = every_sheet(tab)

  tab.click("Go on")
  tab.click("Begin night 3")
  wait(10s)
  tab.reload()
  expect tab.is_visible("Begin night 3")
  tab.click(map_button)
  expect every_sheet(tab) == at_dawn
}

test "the ending has the last night's map, until she starts over" {
  set_time_limit(120s)
  tab = open_game(saved: Life { nights_done: 2, eggs: 1 })
  tab.click("Begin night 3")
  wait_for_dawn(tab)
  tab.click("Go on")
  tab.click(map_button)
  expect tab.is_visible("Night 3 is over, and it cost you 1 egg.")
  tab.click("Go on")
  expect tab.is_visible("The last egg went on night 3.")

  tab.click("Start over")
  tab.click("Give it up")
  expect tab.is_visible("Begin the first night") and not tab.is_visible(map_button)
  tab.reload()
  expect tab.is_visible("Begin the first night") and not tab.is_visible(map_button)
  expect tab.stored_keys(:local) == ["season"]
}

test "a save from before maps were kept opens as it did, with no map" {
  set_time_limit(120s)
  tab = open_game(saved: Life {})
  tab.store(
    :local,
    "season",
    `{"nights_done":2,"eggs":3,"memories":[{"tricks":[{"x":900,"y":300.5},{"x":1,"y":2}],"nest":{"x":1000,"y":640}},{"tricks":[{"x":700,"y":400}]},{"tricks":[]},{"tricks":[]}]}`,
  )
  tab.reload()
  expect tab.texts(css(".cast li")) == [
    "Flint is a long jumper. He knows no tricks.",
    "Bracken is young and hopeful. He remembers 2 tricks. He knows where the nest is.",
    "Sorrel is quick on his feet. He remembers 1 trick.",
  ]
  expect not tab.is_visible(map_button)
  tab.click("Begin night 3")
  expect tab.name_of(css(".eggs")) == "3 of 4 eggs"
}

// `go_on` takes a tab's next step: it begins a night and pauses it, or plays that night out.
type Step = go_on | reload | start_over

// Until a life is saved, every tab has a new one.
fn life_in(tab: BrowserTab) -> Life {
  if tab.stored(:local, "season") is none { Life {} } else { saved_life(tab) }
}

// Two tabs take these steps. The second runs her about, so its maps differ even when its life
// doesn't. A dawn saves its night just if the saved life is as it was at that night's dusk.
fn expect_the_saved_lifes_map(steps: [(Int, Step)]) {
  tabs = [open_game(device: tiny), open_game(device: tiny)]
  var kept: Sheet? = none
  var life_at_dusk: List<Life?> = [none, none]
  for (which, step) in steps {
    tab = tabs[which]
    if step == :reload {
      reload(tab)
      life_at_dusk[which] = none
    } else if life_at_dusk[which] is some(dusk) {
      (counts, before) = (life_in(tab) == dusk, all_that_is_saved(tab))
      tab.click("Carry on")
      if which == 1 { tab.key_down("left") }
      wait_for_dawn(tab)
      if which == 1 { tab.key_up("left") }
      if counts {
        expect life_in(tab).nights_done == dusk.nights_done + 1
        kept = sheet(tab)
      } else {
        expect all_that_is_saved(tab) == before
      }

      expect tab.is_visible(doesnt_count) == not counts
      tab.click("Go on")
      life_at_dusk[which] = none
    } else if tab.is_visible("Come back next summer")
        or (step == :start_over and life_in(tab).nights_done > 0) {
      tab.click("Start over")
      tab.click("Give it up")
      kept = none
    } else {
      tab.click(css(".story .primary"))
      tab.press("p")
      life_at_dusk[which] = life_in(tab)
    }

    for i, other in tabs {
      if life_at_dusk[i] is none { expect_map(other, kept) }
    }
  }
}

// Looking at the map changes neither the screen that she goes back to, nor the save.
fn expect_map(tab: BrowserTab, kept: Sheet?) {
  expect tab.is_visible(map_button) == (kept is not none)
  at_dawn = kept else return
  before = (tab.screen(), tab.stored(:local, "season"))
  tab.click(map_button)
  expect sheet(tab) == at_dawn
  tab.click("Go on")
  expect (tab.screen(), tab.stored(:local, "season")) == before
}

test "whatever two tabs do, both offer the map of the saved life's latest night" {
  set_time_limit(10m)
  var rng = random.new(each(0..4))
  steps = List.filled_by(14, _ => {
    (rng.below(2), [Step.reload, :start_over, :go_on, :go_on, :go_on, :go_on][rng.below(6)])
  })

  expect_the_saved_lifes_map(steps)
}

test "when two tabs play the same night the first map stands, and a night that's overtaken has none" {
  set_time_limit(5m)
  turns: List<Int> = each([0, 1, 0, 1], [0, 1, 1, 1, 1, 0])
  expect_the_saved_lifes_map(turns.map(which => (which, Step.go_on)))
}

test "a night from before starting over counts only if the saved life is just the same again" {
  set_time_limit(5m)
  steps: List<(Int, Step)> = each(
    [(0, :go_on), (1, :go_on), (1, :go_on), (1, :start_over), (0, :go_on)],
    [(1, :go_on), (1, :go_on), (0, :go_on), (1, :start_over), (0, :go_on)],
  )

  expect_the_saved_lifes_map(steps)
}

fn at_second_dusk() -> BrowserTab {
  tab = start_game(device: tiny)
  wait_for_dawn(tab)
  tab.click("Go on")
  tab
}

test "a damaged map is left out, and costs the life nothing" {
  set_time_limit(5m)
  tab = at_second_dusk()
  life = tab.stored(:local, "season")
  sound = tab.stored(:local, "map") else panic("no map")
  (start, chases) = sound.cut_text(`"chases":[`)
  chase = (chases else "").strip_suffix("]}") else panic("no chase")
  for damaged in [
    "",
    "null",
    sound[..sound.size / 2],
    sound.replace("bracken", "reynard"),
    sound.replace(`"eggs":4`, `"eggs":4000000000`),
    sound.replace(`"nights_done":1`, `"nights_done":2`),
    sound.replace(`"tracks":[`, `"tracks":[],"lost":[`),
    start + `"chases":[]}`,
    start + `"chases":[` + chase + "," + chase + "]}",
  ] {
    tab.store(:local, "map", damaged)
    reload(tab)
    expect tab.is_visible("Begin night 2") and not tab.is_visible(map_button)
    expect tab.stored(:local, "season") == life
  }

  tab.click("Begin night 2")
  wait_for_dawn(tab)
  tab.reload()
  tab.click(map_button)
  expect tab.is_visible("Night 2 is over, and it cost you 2 eggs.")
    and tab.stored_keys(:local) == ["map", "season"]
}

// Chromium has room for this many characters of keys and values.
const storage_room = 5 * 1024 * 1024

test "with storage all but full, the life takes the old map's room and is saved" {
  set_time_limit(5m)
  tab = at_second_dusk()
  life_size = tab.stored(:local, "season")?.size else panic("no season")
  used = tab.stored_keys(:local).sum(key => key.size + (tab.stored(:local, key)?.size else 0))
  tab.store(:local, "x", "x".repeat(storage_room - used - 1000))

  // Her flights give the foxes more to remember than there's room for.
  tab.click("Begin night 2")
  while not tab.is_visible("Dawn") {
    tab.press("f")
    wait(1500ms)
  }

  expect (tab.stored(:local, "season")?.size else 0) > life_size + 1000
  expect tab.is_visible("Night 2 is over, and it cost you 2 eggs.") and tab.count(role(:alert)) == 0

  // Two foxes' chases need more room than one's did.
  tab.reload()
  expect tab.is_visible("Begin night 3") and not tab.is_visible(map_button)
}

test "an overtaken night leaves the saved map alone, even if its tab never heard of that" {
  set_time_limit(5m)
  tab = open_game(saved: Life { nights_done: 1 }, device: tiny)
  tab.click("Begin night 2")
  wait_for_dawn(tab)
  ahead = ["season", "map"].map(key => (key, tab.stored(:local, key)))
  tab.click("Go on")
  tab.click("Start over")
  tab.click("Give it up")
  tab.click("Begin the first night")
  for (key, text) in ahead { tab.store(:local, key, text, is_heard: false) }
  wait_for_dawn(tab)
  expect tab.is_visible("Night 1 is over, and it cost you 1 egg.")
  tab.click("Go on")
  tab.click(map_button)
  expect tab.is_visible("Night 2 is over, and it cost you 2 eggs.")
}
