// A night counts only if the saved life is just as it was at its dusk.
import test_tabs { BrowserTab, css }
import ./driver { act_until, doesnt_count, map_button, open_game, reload, tiny, wait_for_dawn }
import ./readings { all_that_is_saved, saved_life }
import ./rules/life { Life }
import ./rules/players { round_the_hazards }
import ./rules/setups { dusk_of }

with test_tabs

fn left_paused(dusk: Life) -> BrowserTab {
  tab = open_game(saved: dusk, device: tiny)
  tab.click(css(".story .primary"))
  tab.press("p")
  tab
}

test "a forgotten tab's dawn leaves alone a life that was begun since" {
  set_time_limit(5m)
  forgotten = left_paused(dusk_of(3, :west))
  tab = open_game(device: tiny)
  for button in ["Start over", "Give it up", "Begin the first night"] { tab.click(button) }
  wait_for_dawn(tab)
  (dawn, saved) = (tab.screen(), all_that_is_saved(tab))
  expect not tab.is_visible(doesnt_count)

  forgotten.click("Carry on")
  wait_for_dawn(forgotten)
  expect all_that_is_saved(tab) == saved
  expect forgotten.is_visible(doesnt_count) and forgotten.is_visible("Summer 3")
  expect forgotten.texts(css(".stories h2")) == ["Sorrel", "Old Ash"]
  expect forgotten.attribute(css(".map .nest"), "transform") == "translate(1430 660)"

  for either in [forgotten, tab] {
    either.click("Go on")
    for _ in 0..2 {
      expect either.is_visible("Summer 1 · Night 2 of 5")
      either.click(map_button)
      expect either.screen() == dawn and either.name_of(css(".eggs")) == "3 of 4 eggs"
      reload(either)
    }
  }

  expect all_that_is_saved(tab) == saved
}

fn carry_on_to_dawn(tab: BrowserTab, dusk: Life, keeps_her_eggs: Bool) {
  tab.click("Carry on")
  if keeps_her_eggs {
    var twin = dusk.next_night()
    act_until(tab, edit twin, round_the_hazards, _ => false)
  }

  wait_for_dawn(tab)
  expect tab.name_of(css(".eggs")) == if keeps_her_eggs { "4 of 4 eggs" } else { "0 of 4 eggs" }
}

test "of two tabs' last nights the first dawn stands, whether it's the better or the worse" {
  set_time_limit(10m)
  (first_keeps_them, ending, total) =
    each((false, "An empty scrape", 12), (true, "4 chicks on the shingle", 16))
  dusk = Life { ..dusk_of(5, :middle), nights_done: 4 }
  (late, first) = (left_paused(dusk), left_paused(dusk))
  late.hide()
  carry_on_to_dawn(first, dusk, first_keeps_them)
  expect not first.is_visible(doesnt_count)
  first.click("Go on")
  saved = all_that_is_saved(first)

  first.hide()
  late.show()
  carry_on_to_dawn(late, dusk, not first_keeps_them)
  expect all_that_is_saved(late) == saved and late.stored(:local, "best") == "{total}"
  expect late.is_visible(doesnt_count)
  late.click("Go on")
  first.show()
  for tab in [first, late] {
    expect tab.is_visible(ending) and tab.texts(css(".tally .sum dd")) == ["{total}", "{total}"]
  }
}

test "with storage full from the start, every night counts" {
  set_time_limit(5m)
  tab = open_game(saved: each<Life?>(none, Life {}), device: tiny)
  tab.set_storage_full(true)
  for button in ["Begin the first night", "Begin night 2"] {
    tab.click(button)

    // Each of these could have the tab look at the storage again, which lacks her last night.
    tab.hide()
    tab.show()
    tab.store(:local, "best", none)
    tab.click("Carry on")
    wait_for_dawn(tab)
    expect not tab.is_visible(doesnt_count)
    tab.click("Go on")
  }

  expect tab.is_visible("Begin night 3")
}

test "a tab that only opens the dusk, or reloads it, doesn't stop a night from counting" {
  set_time_limit(5m)
  nights_done = each(0, 1)
  tab = open_game(saved: if nights_done == 0 { none } else { Life { nights_done } }, device: tiny)
  tab.click(css(".story .primary"))
  onlooker = open_game(device: tiny)
  reload(onlooker)
  wait_for_dawn(tab)
  expect not tab.is_visible(doesnt_count)
  expect saved_life(tab).nights_done == nights_done + 1
  expect onlooker.is_visible("Begin night {nights_done + 2}") and onlooker.is_visible(map_button)
}
