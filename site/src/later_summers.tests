// What the page shows of a summer after the first.
import test_tabs { css, role, wait }
import ./art/camera { Camera }
import ./driver { act_until, map_button, open_game, tiny, wait_for_dawn }
import ./readings { color_on_beach, saved_life }
import ./rules/life { Life }
import ./rules/memory { Memory }
import ./rules/night { Night }
import ./rules/players { round_the_hazards }
import ./rules/plover { Wish }
import ./rules/point { Point }
import ./rules/setups { dusk_of }
import ./rules/summers { Pick }

with test_tabs

const first_nest = Point(1000.0, 640.0)

// At dusk the view is the first summer's, moved along with the nest.
fn dusk_camera(nest: Point) -> Camera {
  lens = Camera(Point(1000.0, 490.0), Point(740.0, 300.0), 1.0, Point(1000.0, 600.0))
  Camera { ..lens, corner: lens.corner + nest - first_nest }
}

test "at every scrape, dusk shows four eggs there with her beside them" {
  set_time_limit(5m)
  dusk = dusk_of(each(2..=5), each(Pick.all))
  tab = open_game(saved: dusk)
  wait(500ms)
  (nest, lens) = (dusk.nest(), dusk_camera(dusk.nest()))
  for angle in [0.6, 2.17, 3.74, 5.31] {
    expect color_on_beach(tab, lens, nest + Point.at_angle(angle) * 8.0).r > 170
  }

  expect color_on_beach(tab, lens, nest + Point(46.0, -14.0)).r > 150
  expect tab.texts(css(".eyebrow")) == ["Summer {dusk.summer()} · Night 1 of 5"]
  expect tab.is_visible(dusk.plan(1).title) and tab.is_visible(dusk.plan(1).forecast)
}

test "last summer's scrape is a dark hollow on the beach" {
  set_time_limit(120s)
  tab = open_game(saved: dusk_of(2, :west))
  wait(500ms)
  lens = dusk_camera(Point(780.0, 560.0))
  for offset in [Point {}, Point(10.0, 7.0), Point(-10.0, -7.0)] {
    color = color_on_beach(tab, lens, first_nest + offset)
    expect color.r < 55 and color.g < 55 and color.b < 70
  }

  expect color_on_beach(tab, lens, first_nest + Point(0.0, 70.0)).r > 65
}

test "the map has the new nest, its scent and the hollow, and names the summer" {
  set_time_limit(120s)
  tab = open_game(saved: dusk_of(3, :east), device: tiny)
  tab.click("Begin night 1")
  wait_for_dawn(tab)
  for _ in 0..2 {
    expect tab.texts(css(".dawn .eyebrow")) == ["Summer 3"]
    expect tab.attribute(css(".map .nest"), "transform") == "translate(1780 500)"
    expect tab.count(css(".map .scent")) == 1
      and tab.count(css(".map .scent[transform^='translate(1780 500) rotate(-17']")) == 1
    expect tab.count(css(".map .hollow[cx='1220'][cy='540']")) == 1
    expect tab.count(css(".map [transform^='translate(700 905)']")) == 1
    expect tab.attribute(css(".map .trail:nth-child(1 of .pose-sound)"), "points")
        ?.starts_with("1826,486 ")
      == true
    tab.reload()
    tab.click(map_button)
  }
}

// Only Flint saw last summer's nest. He's the second to come on night 1, and the first on night 3.
fn flint_remembering(pick: Pick) -> Life {
  var dusk = dusk_of(2, pick)
  dusk.memories[2] = Memory { old_scrape: first_nest }
  dusk
}

// She keeps still until Flint has found the old scrape empty.
fn letting_flint_look(game: Night) -> Wish {
  if game.visit?.fox is some(it) and it.mind.beliefs.memory.old_scrape is not none {
    return Wish {}
  }

  round_the_hazards(game)
}

test "a fox who finds the old scrape empty has a pin for it, and then forgets it" {
  set_time_limit(5m)
  tab = open_game(saved: flint_remembering(:west), device: tiny)
  expect tab.texts(css(".cast li")) == [
    "Bracken is young and hopeful. He knows no tricks.",
    "Flint is a long jumper. He knows no tricks. He remembers last summer's scrape.",
  ]

  tab.click("Begin night 1")
  var twin = flint_remembering(:west).next_night()
  act_until(tab, edit twin, letting_flint_look, _ => false)
  expect tab.is_visible("Night 1 is over, and no egg was lost.")
  tab.click(role(:tab, "Flint"))
  expect tab.texts(css(".stories li > *")) == ["1", "Found the old scrape empty", "10% doubt"]
  spot = ["cx", "cy"].filter_map(name => tab.attribute(css(".pin .spot"), name)?.to_float())
  expect Point(spot[0], spot[1]).distance_to(first_nest).is_near(84.7, 0.3)

  saved = saved_life(tab)
  later = open_game(saved: Life { ..saved, nights_done: 2 })
  expect later.texts(css(".cast li"))[0] == "Flint is a long jumper. He remembers 1 trick."
}

test "once a fox has seen the new nest, dusk says so and no more of the old one" {
  set_time_limit(120s)
  tab = open_game(saved: Life { ..flint_remembering(:east), nights_done: 2 }, device: tiny)
  tab.click("Begin night 3")
  wait_for_dawn(tab)
  saved = saved_life(tab)
  later = open_game(saved: Life { ..saved, nights_done: 4 })
  expect later.texts(css(".cast li"))[2]
    == "Flint is a long jumper. He knows no tricks. He knows where the nest is."
}
