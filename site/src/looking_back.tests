// Last night's map, opened again from a dusk or the ending.
import test_tabs { BrowserTab, css, role, wait }
import ./driver { map_button, open_game, reload, start_game, tiny, wait_for_dawn }
import ./readings { Sheet, sheet }
import ./rules/life { Life }
import ./rules/setups { wary_life }

with test_tabs

// The sheet under each of its tabs, both complete and partway through the replay.
fn every_sheet(tab: BrowserTab) -> List<Sheet> {
  var sheets = List<Sheet>()
  for title in tab.texts(role(:tab)) {
    tab.click(role(:tab, title))
    sheets.push(sheet(tab))
    tab.type("Time of night", "60")
    sheets.push(sheet(tab))
  }

  sheets
}

test "after a reload, night 2's dusk still has night 1's map" {
  set_time_limit(120s)
  tab = start_game()
  wait_for_dawn(tab)
  tab.click("Go on")
  tab.reload()
  tab.click(map_button)
  expect tab.is_visible("Night 1 is over, and it cost you 1 egg.")
    and tab.name_of(css(".eggs")) == "3 of 4 eggs"
  expect tab.attribute(css(".map .scent"), "transform")?.contains("rotate(-16.26") == true
  expect tab.count(css(".map [transform^='translate(1860 880)']")) == 1
  expect tab.count(css(".map [transform^='translate(150 870)']")) == 1
  expect tab.count(css(".map .nest path")) == 3
  tab.type("Time of night", "0")
  expect tab.count(css(".map .nest path")) == 4

  tab.click("Go on")
  tab.click("Begin night 2")
  expect tab.name_of(css(".eggs")) == "3 of 4 eggs"
}

test "a reload halfway through night 3 leaves night 2's map just as its dawn showed it" {
  set_time_limit(5m)
  tab = open_game(saved: Life { ..wary_life(), nights_done: 1 })
  tab.click("Begin night 2")
  tab.key_down("up")
  tab.key_down("space")
  wait(8s)
  tab.press("f")
  tab.key_up("space")
  tab.key_up("up")
  wait_for_dawn(tab)
  expect tab.count(css(".pin")) >= 3
  at_dawn = every_sheet(tab)

  tab.click("Go on")
  tab.click("Begin night 3")
  wait(10s)
  tab.reload()
  expect tab.is_visible("Begin night 3")
  tab.click(map_button)
  expect every_sheet(tab) == at_dawn
}

test "the ending has the last night's map, until she starts over" {
  set_time_limit(120s)
  tab = open_game(saved: Life { nights_done: 2, eggs: 1 })
  tab.click("Begin night 3")
  wait_for_dawn(tab)
  tab.click("Go on")
  tab.click(map_button)
  expect tab.is_visible("Night 3 is over, and it cost you 1 egg.")
  tab.click("Go on")
  expect tab.is_visible("The last egg went on night 3.")

  tab.click("Start over")
  tab.click("Give it up")
  expect tab.is_visible("Begin the first night") and not tab.is_visible(map_button)
  tab.reload()
  expect tab.is_visible("Begin the first night") and not tab.is_visible(map_button)
  expect tab.stored_keys(:local) == ["season"]
}

test "a save from before maps were kept opens as it did, with no map" {
  set_time_limit(120s)
  tab = open_game(saved: Life {})
  tab.store(
    :local,
    "season",
    `{"nights_done":2,"eggs":3,"memories":[{"tricks":[{"x":900,"y":300.5},{"x":1,"y":2}],"nest":{"x":1000,"y":640}},{"tricks":[{"x":700,"y":400}]},{"tricks":[]},{"tricks":[]}]}`,
  )
  tab.reload()
  expect tab.texts(css(".cast li")) == [
    "Flint is a long jumper. He knows no tricks.",
    "Bracken is young and hopeful. He remembers 2 tricks. He knows where the nest is.",
    "Sorrel is quick on his feet. He remembers 1 trick.",
  ]
  expect not tab.is_visible(map_button)
  tab.click("Begin night 3")
  expect tab.name_of(css(".eggs")) == "3 of 4 eggs"
}

fn at_second_dusk() -> BrowserTab {
  tab = start_game(device: tiny)
  wait_for_dawn(tab)
  tab.click("Go on")
  tab
}

test "a damaged map is left out, and costs the life nothing" {
  set_time_limit(5m)
  tab = at_second_dusk()
  life = tab.stored(:local, "season")
  sound = tab.stored(:local, "map") else panic("no map")
  (start, chases) = sound.cut_text(`"chases":[`)
  chase = (chases else "").strip_suffix("]}") else panic("no chase")
  for damaged in [
    "",
    "null",
    sound[..sound.size / 2],
    sound.replace("bracken", "reynard"),
    sound.replace(`"eggs":4`, `"eggs":4000000000`),
    sound.replace(`"nights_done":1`, `"nights_done":2`),
    sound.replace(`"tracks":[`, `"tracks":[],"lost":[`),
    start + `"chases":[]}`,
    start + `"chases":[` + chase + "," + chase + "]}",
  ] {
    tab.store(:local, "map", damaged)
    reload(tab)
    expect tab.is_visible("Begin night 2") and not tab.is_visible(map_button)
    expect tab.stored(:local, "season") == life
  }

  tab.click("Begin night 2")
  wait_for_dawn(tab)
  tab.reload()
  tab.click(map_button)
  expect tab.is_visible("Night 2 is over, and it cost you 2 eggs.")
    and tab.stored_keys(:local) == ["map", "season"]
}

// Chromium has room for this many characters of keys and values.
const storage_room = 5 * 1024 * 1024

test "with storage all but full, the life takes the old map's room and is saved" {
  set_time_limit(5m)
  tab = at_second_dusk()
  life_size = tab.stored(:local, "season")?.size else panic("no season")
  used = tab.stored_keys(:local).sum(key => key.size + (tab.stored(:local, key)?.size else 0))
  tab.store(:local, "x", "x".repeat(storage_room - used - 1000))

  // Her flights give the foxes more to remember than there's room for.
  tab.click("Begin night 2")
  while not tab.is_visible("Dawn") {
    tab.press("f")
    wait(1500ms)
  }

  expect (tab.stored(:local, "season")?.size else 0) > life_size + 1000
  expect tab.is_visible("Night 2 is over, and it cost you 2 eggs.") and tab.count(role(:alert)) == 0

  // Two foxes' chases need more room than one's did.
  tab.reload()
  expect tab.is_visible("Begin night 3") and not tab.is_visible(map_button)
}
