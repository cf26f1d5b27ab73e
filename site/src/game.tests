import test_tabs { becomes_true, css }
import ./driver { act_out, doesnt_count, open_game, start_game, tiny, wait_for_dawn }
import ./readings { saved_life }
import ./rules/players { play_out, straight_to_fish }
import ./rules/setups { dusk_of, wary_life }

with test_tabs

test "a reload at dawn goes on to the next night, with the egg still lost" {
  set_time_limit(120s)
  tab = start_game()
  tab.press("f")
  wait_for_dawn(tab)
  tab.reload()
  expect tab.texts(css(".cast li"))[1]
    == "Bracken is young and hopeful. He remembers 1 trick. He knows where the nest is."
  tab.click("Begin night 2")
  expect tab.name_of(css(".eggs")) == "3 of 4 eggs"
}

test "a reload in the middle of a night goes back to its dusk" {
  set_time_limit(120s)
  tab = open_game(saved: Life { nights_done: 1, eggs: 3 })
  tab.click("Begin night 2")
  tab.press("f")
  expect becomes_true(1m, () => tab.name_of(css(".eggs")) == "2 of 4 eggs")
  tab.reload()
  expect tab.count(css(".cast li"), showing: "He knows no tricks.") == 2
  tab.click("Begin night 2")
  expect tab.name_of(css(".eggs")) == "3 of 4 eggs"
}

test "a save that makes no sense gives a new season" {
  set_time_limit(120s)
  tab = open_game()
  tab.store(
    :local,
    "season",
    each(
      "[",
      `{"nights_done":2,"eggs":9}`,
      `{"nights_done":2,"memories":[]}`,
      `{"winters":[{"chicks":5,"pick":"west"}]}`,
      `{"winters":[{"chicks":1,"pick":"north"}]}`,
      `{"winters":[` + List.filled(5, `{"chicks":1,"pick":"west"}`).join(",") + "]}",
    ),
  )
  tab.reload()
  expect tab.is_visible("Begin the first night")
}

test "starting over asks first, and then forgets the save" {
  set_time_limit(120s)
  tab = open_game(saved: Life { nights_done: 2 })
  tab.click("Start over")
  tab.click("Cancel")
  expect tab.is_visible("Begin night 3")
  tab.click("Start over")
  tab.click("Give it up")
  tab.reload()
  expect tab.is_visible("Begin the first night")
}

test "a life goes on even if the browser can't save it" {
  set_time_limit(120s)
  tab = open_game(saved: Life { ..dusk_of(5, :west), nights_done: 5 }, device: tiny)
  tab.set_storage_full(true)
  tab.click("Lay a new clutch")
  tab.press("enter")
  wait_for_dawn(tab)
  tab.click("Go on")
  expect tab.is_visible("Begin night 2")
}

test "with storage full from the start, every night counts" {
  set_time_limit(5m)
  tab = open_game(saved: each<Life?>(none, Life {}), device: tiny)
  tab.set_storage_full(true)
  for button in ["Begin the first night", "Begin night 2"] {
    tab.click(button)

    // Each of these could have the tab look at the storage again, which lacks her last night.
    tab.hide()
    tab.show()
    tab.store(:local, "best", none)
    tab.click("Carry on")
    wait_for_dawn(tab)
    expect not tab.is_visible(doesnt_count)
    tab.click("Go on")
  }

  expect tab.is_visible("Begin night 3")
}

test "the ending counts the chicks" {
  set_time_limit(120s)
  tab = open_game(saved: Life { nights_done: 5, eggs: 1 })
  expect tab.is_visible("1 chick on the shingle") and tab.is_visible("1 of your 4 eggs hatched.")
}

test "a summer whose last night is played well at the keys ends with four chicks" {
  set_time_limit(5m)
  var dusk = Life {}
  for _ in 0..4 {
    var earlier = dusk.next_night()
    play_out(edit earlier, straight_to_fish)
    dusk = dusk.after(earlier)
  }

  tab = open_game(saved: dusk, device: tiny)
  tab.click("Begin night 5")
  var twin = dusk.next_night()
  act_out(tab, edit twin)
  expect tab.is_visible("Night 5 is over, and no egg was lost.")

  // The save has what each fox learned tonight, on top of what he knew.
  stored = saved_life(tab)
  expect (stored.nights_done, stored.eggs) == (5, 4)
  for past in twin.finished {
    expect stored.memories[Int(past.fox.name)].tricks.size
      == past.fox.mind.beliefs.memory.tricks.size
  }

  tab.click("Go on")
  expect tab.is_visible("4 chicks on the shingle")
}

test "dusk explains the blue feathers just if one of its foxes remembers a trick" {
  set_time_limit(120s)
  (dusk, is_explained) = each((wary_life(), true), (Life {}, false))
  tab = open_game(saved: Life { ..dusk, nights_done: 1 })
  expect tab.is_visible("Begin night 2")
  expect tab.is_visible(
    "A blue feather marks each trick that a fox remembers. Limp there again, and he'll doubt you."
  ) == is_explained
}

test "an ending with four chicks is called flawless" {
  set_time_limit(120s)
  expect open_game(saved: Life { nights_done: 5 })
    .is_visible("Every egg hatched. It was a flawless run.")
}
