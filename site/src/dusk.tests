// What the words of a dusk say, and that they fit.
import test_tabs { css }
import ./driver { open_game, phone }
import ./rules/life { Life }
import ./rules/memory { Memory }
import ./rules/point { Point }
import ./rules/setups { dusk_of, mean_tide, wary_life }

with test_tabs

test "dusk explains the blue feathers just if one of its foxes remembers a trick" {
  set_time_limit(120s)
  (dusk, is_explained) = each((wary_life(), true), (Life {}, false))
  tab = open_game(saved: Life { ..dusk, nights_done: 1 })
  expect tab.is_visible("Begin night 2")
  expect tab.is_visible(
    "A blue feather marks each trick that a fox remembers. Limp there again, and he'll doubt you."
  ) == is_explained
}

test "dusk says when there are fewer fish than foxes, and only then" {
  set_time_limit(120s)
  tab = open_game(saved: mean_tide())
  expect tab.texts(css(".shortage"))
    == ["Only 1 fish for 2 foxes. When the fish run out, hold a fox off until he gives up."]
  expect open_game(saved: dusk_of(2, :middle)).count(css(".shortage")) == 0
}

test "the dusks with most to say fit a phone held either way, and a small window" {
  set_time_limit(5m)
  place = Point(1000.0, 640.0)
  memory = Memory { tricks: List.filled(12, place), old_scrape: place }
  (summer, nights_done) = each((3, 3), (4, 1), (4, 4), (5, 4))
  tab = open_game(
    saved: Life { ..dusk_of(summer, :east, memory: memory), nights_done },
    device: phone(800, 390),
  )
  for (width, height) in [(800, 390), (390, 800), (1000, 600)] {
    tab.resize(width, height)
    for box in tab.bounding_boxes(css(".story > *")) {
      expect 0.0 <= box.y <= F64(height) - box.height
    }
  }
}
