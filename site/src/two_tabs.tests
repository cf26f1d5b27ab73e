// Tabs share one life. The first dawn stands, with its map, and so does the first pick.
import random
import test_tabs { BrowserTab, css, wait }
import ./driver {
  act_until, doesnt_count, map_button, open_game, reload, start_game, store_life, tiny,
  wait_for_dawn,
}
import ./game { Phase }
import ./readings { Sheet, all_that_is_saved, saved_life, sheet }
import ./rules/life { Life }
import ./rules/players { round_the_hazards }
import ./rules/point { Point }
import ./rules/setups { dusk_of, wary_life }

with test_tabs

test "another tab's save doesn't disturb a night" {
  set_time_limit(120s)
  tab = start_game()
  tab.store(:local, "season", `{"nights_done":5,"eggs":1}`)
  wait(1s)
  expect tab.is_visible("Night 1 of 5") and tab.name_of(css(".eggs")) == "4 of 4 eggs"
}

test "a night that was left paused in one tab doesn't undo those played in another" {
  set_time_limit(5m)
  forgotten = start_game(device: tiny)
  forgotten.press("p")

  tab = start_game(device: tiny)
  wait_for_dawn(tab)
  tab.click("Go on")
  tab.click("Begin night 2")
  wait(25s)

  // The two nights run side by side, and the forgotten one ends last.
  forgotten.click("Carry on")
  wait_for_dawn(tab)
  expect not forgotten.is_visible("Dawn")
  wait_for_dawn(forgotten)
  tab.reload()
  expect tab.is_visible("Begin night 3")
}

test "from any screen, a tab goes on to the life that another has saved, and leaves that whole" {
  set_time_limit(5m)
  left_at = each(Phase.all)
  tab = open_game(
    saved: Life { nights_done: if left_at is :ending | :picking { 5 } else { 0 } },
    device: tiny,
  )
  if left_at == :picking { tab.click("Come back next summer") }
  has_begun = left_at is :playing | :paused | :dawn | :looking_back
  if has_begun { tab.click("Begin the first night") }
  if left_at == :paused { tab.press("p") }
  if left_at is :dawn | :looking_back { wait_for_dawn(tab) }
  if left_at == :looking_back {
    tab.click("Go on")
    tab.click(map_button)
  }

  elsewhere = Life { ..wary_life(), nights_done: 3, eggs: 2 }
  store_life(tab, elsewhere)
  if left_at == :paused { tab.click("Carry on") }
  if left_at == :picking { tab.click("Back") }
  if has_begun {
    wait_for_dawn(tab)
    expect tab.is_visible("Night 1 is over, and it cost you 1 egg.")
    tab.click("Go on")
  }

  expect saved_life(tab) == elsewhere
  expect not tab.is_visible(map_button)
  tab.click("Begin night 4")
  expect tab.name_of(css(".eggs")) == "2 of 4 eggs"
}

fn left_paused(dusk: Life) -> BrowserTab {
  tab = open_game(saved: dusk, device: tiny)
  tab.click(css(".story .primary"))
  tab.press("p")
  tab
}

test "a forgotten tab's dawn leaves alone a life that was begun since" {
  set_time_limit(5m)
  forgotten = left_paused(dusk_of(3, :west))
  tab = open_game(device: tiny)
  for button in ["Start over", "Give it up", "Begin the first night"] { tab.click(button) }
  wait_for_dawn(tab)
  (dawn, saved) = (tab.screen(), all_that_is_saved(tab))
  expect not tab.is_visible(doesnt_count)

  forgotten.click("Carry on")
  wait_for_dawn(forgotten)
  expect all_that_is_saved(tab) == saved
  expect forgotten.is_visible(doesnt_count) and forgotten.is_visible("Summer 3")
  expect forgotten.texts(css(".stories h2")) == ["Sorrel", "Old Ash"]
  expect forgotten.attribute(css(".map .nest"), "transform") == "translate(1430 660)"

  for either in [forgotten, tab] {
    either.click("Go on")
    for _ in 0..2 {
      expect either.is_visible("Summer 1 · Night 2 of 5")
      either.click(map_button)
      expect either.screen() == dawn and either.name_of(css(".eggs")) == "3 of 4 eggs"
      reload(either)
    }
  }

  expect all_that_is_saved(tab) == saved
}

fn carry_on_to_dawn(tab: BrowserTab, dusk: Life, keeps_her_eggs: Bool) {
  tab.click("Carry on")
  if keeps_her_eggs {
    var twin = dusk.next_night()
    act_until(tab, edit twin, round_the_hazards, _ => false)
  }

  wait_for_dawn(tab)
  expect tab.name_of(css(".eggs")) == if keeps_her_eggs { "4 of 4 eggs" } else { "0 of 4 eggs" }
}

test "of two tabs' last nights the first dawn stands, whether it's the better or the worse" {
  set_time_limit(10m)
  (first_keeps_them, ending, total) =
    each((false, "An empty scrape", 12), (true, "4 chicks on the shingle", 16))
  dusk = Life { ..dusk_of(5, :middle), nights_done: 4 }
  (late, first) = (left_paused(dusk), left_paused(dusk))
  late.hide()
  carry_on_to_dawn(first, dusk, first_keeps_them)
  expect not first.is_visible(doesnt_count)
  first.click("Go on")
  saved = all_that_is_saved(first)

  first.hide()
  late.show()
  carry_on_to_dawn(late, dusk, not first_keeps_them)
  expect all_that_is_saved(late) == saved and late.stored(:local, "best") == "{total}"
  expect late.is_visible(doesnt_count)
  late.click("Go on")
  first.show()
  for tab in [first, late] {
    expect tab.is_visible(ending) and tab.texts(css(".tally .sum dd")) == ["{total}", "{total}"]
  }
}

test "a tab that only opens the dusk, or reloads it, doesn't stop a night from counting" {
  set_time_limit(5m)
  nights_done = each(0, 1)
  tab = open_game(saved: if nights_done == 0 { none } else { Life { nights_done } }, device: tiny)
  tab.click(css(".story .primary"))
  onlooker = open_game(device: tiny)
  reload(onlooker)
  wait_for_dawn(tab)
  expect not tab.is_visible(doesnt_count)
  expect saved_life(tab).nights_done == nights_done + 1
  expect onlooker.is_visible("Begin night {nights_done + 2}") and onlooker.is_visible(map_button)
}

// `go_on` takes a tab's next step: it begins a night and pauses it, or plays that night out.
type Step = go_on | reload | start_over

// Until a life is saved, every tab has a new one.
fn life_in(tab: BrowserTab) -> Life {
  if tab.stored(:local, "season") is none { Life {} } else { saved_life(tab) }
}

// Two tabs take these steps. The second runs her about, so its maps differ even when its life
// doesn't. A dawn saves its night just if the saved life is as it was at that night's dusk.
fn expect_the_saved_lifes_map(steps: [(Int, Step)]) {
  tabs = [open_game(device: tiny), open_game(device: tiny)]
  var kept: Sheet? = none
  var life_at_dusk: List<Life?> = [none, none]
  for (which, step) in steps {
    tab = tabs[which]
    if step == :reload {
      reload(tab)
      life_at_dusk[which] = none
    } else if life_at_dusk[which] is some(dusk) {
      (counts, before) = (life_in(tab) == dusk, all_that_is_saved(tab))
      tab.click("Carry on")
      if which == 1 { tab.key_down("left") }
      wait_for_dawn(tab)
      if which == 1 { tab.key_up("left") }
      if counts {
        expect life_in(tab).nights_done == dusk.nights_done + 1
        kept = sheet(tab)
      } else {
        expect all_that_is_saved(tab) == before
      }

      expect tab.is_visible(doesnt_count) == not counts
      tab.click("Go on")
      life_at_dusk[which] = none
    } else if tab.is_visible("Come back next summer")
        or (step == :start_over and life_in(tab).nights_done > 0) {
      tab.click("Start over")
      tab.click("Give it up")
      kept = none
    } else {
      tab.click(css(".story .primary"))
      tab.press("p")
      life_at_dusk[which] = life_in(tab)
    }

    for i, other in tabs {
      if life_at_dusk[i] is none { expect_map(other, kept) }
    }
  }
}

// Looking at the map changes neither the screen that she goes back to, nor the save.
fn expect_map(tab: BrowserTab, kept: Sheet?) {
  expect tab.is_visible(map_button) == (kept is not none)
  at_dawn = kept else return
  before = (tab.screen(), tab.stored(:local, "season"))
  tab.click(map_button)
  expect sheet(tab) == at_dawn
  tab.click("Go on")
  expect (tab.screen(), tab.stored(:local, "season")) == before
}

test "whatever two tabs do, both offer the map of the saved life's latest night" {
  set_time_limit(10m)
  var rng = random.new(each(0..4))
  steps = List.filled_by(14, _ => {
    (rng.below(2), [Step.reload, :start_over, :go_on, :go_on, :go_on, :go_on][rng.below(6)])
  })

  expect_the_saved_lifes_map(steps)
}

test "when two tabs play the same night the first map stands, and a night that's overtaken has none" {
  set_time_limit(5m)
  turns: List<Int> = each([0, 1, 0, 1], [0, 1, 1, 1, 1, 0])
  expect_the_saved_lifes_map(turns.map(which => (which, Step.go_on)))
}

test "a night from before starting over counts only if the saved life is just the same again" {
  set_time_limit(5m)
  steps: List<(Int, Step)> = each(
    [(0, :go_on), (1, :go_on), (1, :go_on), (1, :start_over), (0, :go_on)],
    [(1, :go_on), (1, :go_on), (0, :go_on), (1, :start_over), (0, :go_on)],
  )

  expect_the_saved_lifes_map(steps)
}

test "an overtaken night leaves the saved map alone, even if its tab never heard of that" {
  set_time_limit(5m)
  tab = open_game(saved: Life { nights_done: 1 }, device: tiny)
  tab.click("Begin night 2")
  wait_for_dawn(tab)
  ahead = ["season", "map"].map(key => (key, tab.stored(:local, key)))
  tab.click("Go on")
  tab.click("Start over")
  tab.click("Give it up")
  tab.click("Begin the first night")
  for (key, text) in ahead { tab.store(:local, key, text, is_heard: false) }
  wait_for_dawn(tab)
  expect tab.is_visible("Night 1 is over, and it cost you 1 egg.")
  tab.click("Go on")
  tab.click(map_button)
  expect tab.is_visible("Night 2 is over, and it cost you 2 eggs.")
}

test "of two tabs' picks the first stands, and a third tab's old night changes nothing" {
  set_time_limit(5m)
  late = open_game(saved: Life { nights_done: 4 }, device: tiny)
  late.click("Begin night 5")
  late.press("p")

  one = open_game(saved: Life { nights_done: 5, eggs: 3 }, device: tiny)
  other = open_game(device: tiny)
  for tab in [one, other] { tab.click("Come back next summer") }
  one.click("West scrape")
  other.click("East scrape")
  one.click("Nest here")
  other.click("Nest here")
  expect saved_life(one).nest() == Point(780.0, 560.0)
  expect one.is_visible("Summer 2 · Night 1 of 5") and other.screen() == one.screen()

  saved = all_that_is_saved(one)
  late.click("Carry on")
  wait_for_dawn(late)
  expect late.is_visible("Summer 1") and all_that_is_saved(late) == saved
  late.click("Go on")
  expect late.screen() == one.screen()
}

test "a late pick leaves alone whatever another tab has saved, even if it never heard of that" {
  set_time_limit(5m)
  tab = open_game(saved: Life { nights_done: 5 })
  for button in ["Come back next summer", "East scrape"] { tab.click(button) }
  expect tab.is_checked("East scrape")
  (elsewhere, screen) = each(
    (Life { ..dusk_of(2, :west), nights_done: 1 }, "Summer 2 · Night 2 of 5"),
    (Life { ..dusk_of(2, :west), nights_done: 5 }, "4 chicks on the shingle"),
    (Life {}, "Begin the first night"),
  )
  store_life(tab, elsewhere, is_heard: false)
  tab.store(:local, "map", "another tab's", is_heard: false)
  saved = all_that_is_saved(tab)
  tab.click("Nest here")
  expect tab.is_visible(screen) and all_that_is_saved(tab) == saved
}
