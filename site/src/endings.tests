// What each summer's ending offers, and the count of her chicks.
import test_tabs { BrowserTab, css }
import ./driver { map_button, open_game, phone, reload, tiny, wait_for_dawn }
import ./readings { is_inside, saved_life, window_of }
import ./rules/life { Life, Winter }
import ./rules/point { Point }

with test_tabs

// The ending of the last of these summers.
fn ending_after(broods: [Int]) -> Life {
  Life {
    nights_done: 5,
    eggs: broods[broods.size - 1],
    winters: broods[..broods.size - 1].map(chicks => Winter { chicks, pick: :west }),
  }
}

fn tally(tab: BrowserTab) -> Text { tab.texts(css(".tally div > *")).join(" ") }

fn buttons(tab: BrowserTab) -> List<Text> { tab.texts(css(".story button")) }

test "the ending counts the chicks" {
  set_time_limit(120s)
  tab = open_game(saved: Life { nights_done: 5, eggs: 1 })
  expect tab.is_visible("1 chick on the shingle") and tab.is_visible("1 of your 4 eggs hatched.")
}

test "an ending with four chicks is called flawless" {
  set_time_limit(120s)
  expect open_game(saved: Life { nights_done: 5 })
    .is_visible("Every egg hatched. It was a flawless run.")
}

test "a life is counted summer by summer, and only a finished one can be the best" {
  set_time_limit(5m)
  tab = open_game(saved: ending_after([4]))
  for chicks in [0, 3, 2, 4] {
    expect buttons(tab) == ["Come back next summer", "Start over"]
    expect not tab.is_visible("Best life")
    for button in ["Come back next summer", "Middle scrape", "Nest here"] { tab.click(button) }
    dusk = saved_life(tab)
    reload(tab, saved: Life { ..dusk, nights_done: if chicks == 0 { 2 } else { 5 }, eggs: chicks })
    if chicks == 0 {
      expect tally(tab) == "Summer 1 4 chicks Summer 2 0 chicks Total 4"
    }
  }

  expect tally(tab)
    == "Summer 1 4 chicks Summer 2 0 chicks Summer 3 3 chicks Summer 4 2 chicks Summer 5 4 chicks Total 13 Best life 13"
  expect buttons(tab) == ["Lay a new clutch"]
  tab.click("Lay a new clutch")
  expect tab.is_visible("Summer 1 of 5") and tab.is_visible("Begin the first night")
  dusk = saved_life(tab)
  expect dusk == Life {} and dusk.nest() == Point(1000.0, 640.0)

  reload(tab, saved: ending_after([4, 4, 4, 4]))
  expect tally(tab).ends_with("Total 16 Best life 13")
  tab.click("Start over")
  tab.click("Cancel")
  expect tally(tab).ends_with("Total 16 Best life 13")
  tab.click("Start over")
  tab.click("Give it up")
  expect tab.is_visible("Begin the first night")

  reload(tab, saved: ending_after([1, 2, 3, 4, 1]))
  expect tally(tab).ends_with("Summer 5 1 chick Total 11 Best life 13")
  tab.click("Lay a new clutch")
  reload(tab, saved: ending_after([2]))
  expect tally(tab) == "Summer 1 2 chicks Total 2 Best life 13"
}

test "her last dawn saves the best, even if her eggs are lost before the fifth night" {
  set_time_limit(120s)
  tab = open_game(saved: Life { ..ending_after([4, 4, 4, 3, 1]), nights_done: 0 }, device: tiny)
  (earlier, best) = each(("14", 15), ("16", 16), ("damaged", 15))
  tab.store(:local, "best", earlier, is_heard: false)
  tab.click("Begin night 1")
  wait_for_dawn(tab)
  expect tab.stored(:local, "best") == "{best}"
  tab.click("Go on")
  expect tally(tab).ends_with("Summer 5 0 chicks Total 15 Best life {best}")
  expect buttons(tab) == ["Lay a new clutch", map_button]
}

test "on a phone held either way, a long life's tally and its buttons need no scrolling" {
  set_time_limit(120s)
  (width, height) = each((390, 800), (800, 390))
  broods: List<Int> = each([4, 4, 4, 0], [4, 4, 4, 4, 4])
  tab = open_game(saved: ending_after(broods), device: phone(width, height))
  tab.store(:local, "best", "20")
  expect tab.is_visible("Best life")
  for box in tab.bounding_boxes(css(".story :is(h1, .tally div, button)")) {
    expect is_inside(box, window_of(width, height))
  }
}

test "in a narrow window that's wider than it's tall, no dawn or ending is cut off at the side" {
  set_time_limit(120s)
  tab = open_game(
    saved: Life { ..ending_after([4, 4, 4, 1]), nights_done: 0 },
    device: phone(320, 256),
  )
  tab.tap("Begin night 1")
  wait_for_dawn(tab)
  expect not tab.overflows_horizontally(css(".dawn [role=tabpanel]"))
  tab.tap("Go on")
  expect tab.is_visible("Come back next summer") and not tab.overflows_horizontally(css(".story"))
}
