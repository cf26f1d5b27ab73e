// What one tab saves, and what it does with a save that's old or damaged, or with no room for one.
import test_tabs { BrowserTab, becomes_true, css, role, wait }
import ./driver { doesnt_count, map_button, open_game, reload, start_game, tiny, wait_for_dawn }
import ./rules/setups { dusk_of }

with test_tabs

test "a reload at dawn goes on to the next night, with the egg still lost" {
  set_time_limit(120s)
  tab = start_game()
  tab.press("f")
  wait_for_dawn(tab)
  tab.reload()
  expect tab.texts(css(".cast li"))[1]
    == "Bracken is young and hopeful. He remembers 1 trick. He knows where the nest is."
  tab.click("Begin night 2")
  expect tab.name_of(css(".eggs")) == "3 of 4 eggs"
}

test "a reload in the middle of a night goes back to its dusk" {
  set_time_limit(120s)
  tab = open_game(saved: Life { nights_done: 1, eggs: 3 })
  tab.click("Begin night 2")
  tab.press("f")
  expect becomes_true(1m, () => tab.name_of(css(".eggs")) == "2 of 4 eggs")
  tab.reload()
  expect tab.count(css(".cast li"), showing: "He knows no tricks.") == 2
  tab.click("Begin night 2")
  expect tab.name_of(css(".eggs")) == "3 of 4 eggs"
}

test "starting over asks first, and then forgets the save" {
  set_time_limit(120s)
  tab = open_game(saved: Life { nights_done: 2 })
  tab.click("Start over")
  tab.click("Cancel")
  expect tab.is_visible("Begin night 3")
  tab.click("Start over")
  tab.click("Give it up")
  tab.reload()
  expect tab.is_visible("Begin the first night")
}

test "a save that makes no sense gives a new life" {
  set_time_limit(120s)
  tab = open_game()
  tab.store(
    :local,
    "season",
    each(
      "[",
      `{"nights_done":2,"eggs":9}`,
      `{"nights_done":2,"memories":[]}`,
      `{"winters":[{"chicks":5,"pick":"west"}]}`,
      `{"winters":[{"chicks":1,"pick":"north"}]}`,
      `{"winters":[` + List.filled(5, `{"chicks":1,"pick":"west"}`).join(",") + "]}",
    ),
  )
  tab.reload()
  expect tab.is_visible("Begin the first night")
}

test "a save from before maps were kept opens as it did, with no map" {
  set_time_limit(120s)
  tab = open_game(saved: Life {})
  tab.store(
    :local,
    "season",
    `{"nights_done":2,"eggs":3,"memories":[{"tricks":[{"x":900,"y":300.5},{"x":1,"y":2}],"nest":{"x":1000,"y":640}},{"tricks":[{"x":700,"y":400}]},{"tricks":[]},{"tricks":[]}]}`,
  )
  tab.reload()
  expect tab.texts(css(".cast li")) == [
    "Flint is a long jumper. He knows no tricks.",
    "Bracken is young and hopeful. He remembers 2 tricks. He knows where the nest is.",
    "Sorrel is quick on his feet. He remembers 1 trick.",
  ]
  expect not tab.is_visible(map_button)
  tab.click("Begin night 3")
  expect tab.name_of(css(".eggs")) == "3 of 4 eggs"
}

fn at_second_dusk() -> BrowserTab {
  tab = start_game(device: tiny)
  wait_for_dawn(tab)
  tab.click("Go on")
  tab
}

test "a damaged map is left out, and costs the life nothing" {
  set_time_limit(5m)
  tab = at_second_dusk()
  life = tab.stored(:local, "season")
  sound = tab.stored(:local, "map") else panic("no map")
  (start, chases) = sound.cut_text(`"chases":[`)
  chase = (chases else "").strip_suffix("]}") else panic("no chase")
  for damaged in [
    "",
    "null",
    sound[..sound.size / 2],
    sound.replace("bracken", "reynard"),
    sound.replace(`"eggs":4`, `"eggs":4000000000`),
    sound.replace(`"nights_done":1`, `"nights_done":2`),
    sound.replace(`"tracks":[`, `"tracks":[],"lost":[`),
    start + `"chases":[]}`,
    start + `"chases":[` + chase + "," + chase + "]}",
  ] {
    tab.store(:local, "map", damaged)
    reload(tab)
    expect tab.is_visible("Begin night 2") and not tab.is_visible(map_button)
    expect tab.stored(:local, "season") == life
  }

  tab.click("Begin night 2")
  wait_for_dawn(tab)
  tab.reload()
  tab.click(map_button)
  expect tab.is_visible("Night 2 is over, and it cost you 2 eggs.")
    and tab.stored_keys(:local) == ["map", "season"]
}

// Chromium has room for this many characters of keys and values.
const storage_room = 5 * 1024 * 1024

test "with storage all but full, the life takes the old map's room and is saved" {
  set_time_limit(5m)
  tab = at_second_dusk()
  life_size = tab.stored(:local, "season")?.size else panic("no season")
  used = tab.stored_keys(:local).sum(key => key.size + (tab.stored(:local, key)?.size else 0))
  tab.store(:local, "x", "x".repeat(storage_room - used - 1000))

  // Her flights give the foxes more to remember than there's room for.
  tab.click("Begin night 2")
  while not tab.is_visible("Dawn") {
    tab.press("f")
    wait(1500ms)
  }

  expect (tab.stored(:local, "season")?.size else 0) > life_size + 1000
  expect tab.is_visible("Night 2 is over, and it cost you 2 eggs.") and tab.count(role(:alert)) == 0

  // Two foxes' chases need more room than one's did.
  tab.reload()
  expect tab.is_visible("Begin night 3") and not tab.is_visible(map_button)
}

test "a life goes on even if the browser can't save it" {
  set_time_limit(120s)
  tab = open_game(saved: Life { ..dusk_of(5, :west), nights_done: 5 }, device: tiny)
  tab.set_storage_full(true)
  tab.click("Lay a new clutch")
  tab.press("enter")
  wait_for_dawn(tab)
  tab.click("Go on")
  expect tab.is_visible("Begin night 2")
}

test "with storage full from the start, every night counts" {
  set_time_limit(5m)
  tab = open_game(saved: each<Life?>(none, Life {}), device: tiny)
  tab.set_storage_full(true)
  for button in ["Begin the first night", "Begin night 2"] {
    tab.click(button)

    // Each of these could have the tab look at the storage again, which lacks her last night.
    tab.hide()
    tab.show()
    tab.store(:local, "best", none)
    tab.click("Carry on")
    wait_for_dawn(tab)
    expect not tab.is_visible(doesnt_count)
    tab.click("Go on")
  }

  expect tab.is_visible("Begin night 3")
}

test "she can come back even if the browser can't save it" {
  set_time_limit(120s)
  tab = open_game(saved: Life { nights_done: 5 }, device: tiny)
  tab.set_storage_full(true)
  for button in ["Come back next summer", "East scrape", "Nest here"] { tab.click(button) }
  tab.click("Begin night 1")
  wait_for_dawn(tab)
  tab.click("Go on")
  expect tab.is_visible("Summer 2 · Night 2 of 5")
}
