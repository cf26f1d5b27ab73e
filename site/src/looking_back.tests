// Last night's map, opened again from a dusk or the ending.
import test_tabs { BrowserTab, css, role, wait }
import ./driver { map_button, open_game, start_game, wait_for_dawn }
import ./readings { Sheet, sheet }
import ./rules/life { Life }
import ./rules/setups { wary_life }

with test_tabs

// The sheet under each of its tabs, both complete and partway through the replay.
fn every_sheet(tab: BrowserTab) -> List<Sheet> {
  var sheets = List<Sheet>()
  for title in tab.texts(role(:tab)) {
    tab.click(role(:tab, title))
    sheets.push(sheet(tab))
    tab.type("Time of night", "60")
    sheets.push(sheet(tab))
  }

  sheets
}

test "after a reload, night 2's dusk still has night 1's map" {
  set_time_limit(120s)
  tab = start_game()
  wait_for_dawn(tab)
  tab.click("Go on")
  tab.reload()
  tab.click(map_button)
  expect tab.is_visible("Night 1 is over, and it cost you 1 egg.")
    and tab.name_of(css(".eggs")) == "3 of 4 eggs"
  expect tab.attribute(css(".map .scent"), "transform")?.contains("rotate(-16.26") == true
  expect tab.count(css(".map [transform^='translate(1860 880)']")) == 1
  expect tab.count(css(".map [transform^='translate(150 870)']")) == 1
  expect tab.count(css(".map .nest path")) == 3
  tab.type("Time of night", "0")
  expect tab.count(css(".map .nest path")) == 4

  tab.click("Go on")
  tab.click("Begin night 2")
  expect tab.name_of(css(".eggs")) == "3 of 4 eggs"
}

test "a reload halfway through night 3 leaves night 2's map just as its dawn showed it" {
  set_time_limit(5m)
  tab = open_game(saved: Life { ..wary_life(), nights_done: 1 })
  tab.click("Begin night 2")
  tab.key_down("up")
  tab.key_down("space")
  wait(8s)
  tab.press("f")
  tab.key_up("space")
  tab.key_up("up")
  wait_for_dawn(tab)
  expect tab.count(css(".pin")) >= 3
  at_dawn = every_sheet(tab)

  tab.click("Go on")
  tab.click("Begin night 3")
  wait(10s)
  tab.reload()
  expect tab.is_visible("Begin night 3")
  tab.click(map_button)
  expect every_sheet(tab) == at_dawn
}

test "the ending has the last night's map, until she starts over" {
  set_time_limit(120s)
  tab = open_game(saved: Life { nights_done: 2, eggs: 1 })
  tab.click("Begin night 3")
  wait_for_dawn(tab)
  tab.click("Go on")
  tab.click(map_button)
  expect tab.is_visible("Night 3 is over, and it cost you 1 egg.")
  tab.click("Go on")
  expect tab.is_visible("The last egg went on night 3.")

  tab.click("Start over")
  tab.click("Give it up")
  expect tab.is_visible("Begin the first night") and not tab.is_visible(map_button)
  tab.reload()
  expect tab.is_visible("Begin the first night") and not tab.is_visible(map_button)
  expect tab.stored_keys(:local) == ["season"]
}
