import test_tabs { BrowserTab, TestColor, css, wait }
import ./art/camera { Camera }
import ./driver { act_until, chased_at_full_doubt, limp_on, open_game, start_game }
import ./look { Sign, sign_of }
import ./readings { clearing_in, color_on_beach }
import ./rules/life { Life }
import ./rules/night { Night }
import ./rules/players { fickle, from_behind, straight_to_fish }
import ./rules/plover { Wish }
import ./rules/setups { fox_in, fresh_night, wary_life }
import ./rules/ticks { second }

with test_tabs

// This is how a player learns to read his ears. It's written out here, apart from look.stet.
table reading(ears: Sign) -> (Str, Str) {
  :round => ("#c3c9dc", "Ears on his round")
  :bird  => ("#ffd45e", "Ears on you")
  :nest  => ("#ff6f9c", "Ears on the eggs")
  :fish  => ("#6fe3d6", "Ears on a fish")
  :home  => ("#a99cf0", "Ears on home")
}

// Where the thing that his ears are on really is.
fn true_place(twin: Night) -> Point {
  hunter = fox_in(twin)
  match hunter.mind.attention.ears {
    :round(stop) => hunter.mind.beliefs.round[stop]
    :bird => twin.bird.place
    :nest => Point(1000.0, 640.0)
    :fish => twin.fish.first_where(it => it.distance_to(hunter.place) < 100.0) else panic("no fish")
    :home => hunter.place - Point(0.0, 1.0)
  }
}

fn in_hex(color: TestColor) -> Text { "#{color.r.hex(2)}{color.g.hex(2)}{color.b.hex(2)}" }

// The ring has a dash every 12 units.
fn has_ring(tab: BrowserTab, lens: Camera, twin: Night, radius: F64) -> Bool {
  [0.0, 2.0, 4.0, 6.0, 8.0, 10.0].any(
    along => color_on_beach(tab, lens, fox_in(twin).place + Point(along, radius)).r > 150
  )
}

// A pause holds him still while the camera settles, part of the way from her to him.
fn hold_still(tab: BrowserTab, twin: Night) -> Camera {
  tab.press("p")
  wait(4s)
  focus = twin.bird.place + (fox_in(twin).place - twin.bird.place).limited_to(300.0) * 0.4
  Camera(focus, Point(500.0, 300.0), 1.1, Point(1000.0, 600.0))
    .fitting(shot.of_chase(twin).cast, clearing_in(tab))
}

fn expect_ears(tab: BrowserTab, twin: Night, ears: Sign) {
  hunter = fox_in(twin)
  (color, caption) = reading(ears)
  expect tab.texts(css(".fox-panel p")) == [caption]
  expect tab.count(css(".face.ears-{ears.name} .ear [fill='{color}']")) == 2

  lens = hold_still(tab, twin)

  // His ears grow from 21 units ahead of his middle, and 10 to each side.
  ahead = Point.at_angle(hunter.facing)
  toward = (true_place(twin) - hunter.place).with_length(5.0)
  for side in [-10.0, 10.0] {
    root = hunter.place + ahead * 21.0 + Point(-ahead.y, ahead.x) * side
    expect in_hex(color_on_beach(tab, lens, root + toward)) == color
    expect in_hex(color_on_beach(tab, lens, root - toward)) != color
  }

  bubble = hunter.place - Point(0.0, 68.0)
  expect in_hex(color_on_beach(tab, lens, bubble)) == color
  tab.press("p")
}

test "his ears are drawn pink, and turned to the nest, while he's still on his round" {
  set_time_limit(120s)
  var twin = fresh_night(1), frames = 0
  while twin.visit?.fox.mind.attention.ears != :nest {
    for _ in 0..30 { twin.step(Wish {}) }
    frames += 1
  }

  expect fox_in(twin).mind.attention.course == :round(1)

  tab = start_game()
  wait(250ms * frames)
  expect_ears(tab, twin, :nest)
}

// Each warning is his course, and what his ears have turned to meanwhile.
fn expect_warnings(player: fn(Night) -> Wish, warnings: [(Sign, Sign)]) {
  tab = open_game(saved: wary_life())
  tab.click("Begin the first night")
  var twin = wary_life().next_night()
  for warning in warnings {
    act_until(
      tab,
      edit twin,
      player,
      now => now.visit?.fox.mind.attention is some(it)
        and it.course != it.ears
        and (sign_of(it.course), sign_of(it.ears)) == warning,
    )
    expect_ears(tab, twin, warning.1)
  }
}

test "his ears are drawn on what he'll turn to, as she wins him and loses him" {
  set_time_limit(5m)
  expect_warnings(fickle, [
    (:round, :bird), (:bird, :round), (:round, :round), (:nest, :bird), (:bird, :nest),
    (:nest, :home),
  ])
}

test "his ears are drawn on a fish, and then on home, before he leaves her" {
  set_time_limit(5m)
  expect_warnings(straight_to_fish, [(:bird, :fish), (:bird, :home)])
}

test "his ears still show when a pounce carries him into the dunes" {
  set_time_limit(120s)
  third = Life { nights_done: 2 }
  tab = open_game(saved: third)
  tab.click("Begin night 3")
  var twin = third.next_night()
  act_until(
    tab,
    edit twin,
    from_behind,
    now => now.visit is some(it) and it.fox.place.y < 120.0 and it.fox.gait is :recovering(_),
  )
  expect_ears(tab, twin, :bird)
}

test "the beach shows the eggs that are left, and a gold ring that his doubt has shrunk" {
  set_time_limit(120s)
  robbed = Life { nights_done: 1, eggs: 3 }
  tab = open_game(saved: robbed)
  tab.click("Begin night 2")
  var twin = robbed.next_night()

  // Sorrel takes an egg, and then she shows Bracken three flights.
  act_until(
    tab,
    edit twin,
    now => Wish { flies: now.visit?.fox.name == :bracken },
    now => now.visit?.fox.mind.doubts.percent == 45,
  )
  lens = hold_still(tab, twin)
  is_egg = [0.6, 2.17, 3.74, 5.31].map(
    angle => color_on_beach(tab, lens, Point(1000.0, 640.0) + Point.at_angle(angle) * 6.0).r > 200
  )
  expect is_egg == [true, true, false, false]

  // Each point of doubt takes 1.1 from a radius of 250.
  expect [190.0, 200.5, 250.0].map(radius => has_ring(tab, lens, twin, radius))
    == [false, true, false]
}

test "his gold ring isn't drawn while he sees through her, and then it's back at 140" {
  set_time_limit(5m)
  var (tab, twin) = chased_at_full_doubt()
  tab.resize(1000, 600)

  // These stop just before the flight, as he starts to turn, and on each side of the five seconds.
  for (ticks, is_drawn) in [
    (0, true),
    (second / 4, false),
    (second * 19 / 4, false),
    (second / 4, true),
  ] {
    limp_on(tab, edit twin, ticks, flies: not fox_in(twin).mind.sees_through_her())
    lens = hold_still(tab, twin)
    expect [130.0, 140.0, 150.0].map(radius => has_ring(tab, lens, twin, radius))
      == [false, is_drawn, false]
    tab.press("p")
  }
}
