import test_tabs { BrowserTab, css, role, wait }
import ../driver { act_out, act_until, open_game, start_game, tiny, wait_for_dawn }
import ../rules/life { Life }
import ../rules/night { Night }
import ../rules/players { fickle, from_behind, play_out }
import ../rules/plover { Wish }
import ../rules/point { Point }
import ../rules/setups { dusk_of, fresh_night, wary_life }

with test_tabs

fn number_in(tab: BrowserTab, selector: Str, attribute: Str) -> F64 {
  tab.attribute(css(selector), attribute)?.to_float() else panic("no {attribute}")
}

fn point_in(tab: BrowserTab, selector: Str, x: Str, y: Str) -> Point {
  Point(number_in(tab, selector, x), number_in(tab, selector, y))
}

fn translation_of(tab: BrowserTab, selector: Str) -> Point {
  transform = tab.attribute(css(selector), "transform") else panic("no transform")
  numbers =
    transform.cut(')').0.replace("translate(", "").split(' ').list().filter_map(it => it.to_float())
  Point(numbers[0], numbers[1])
}

test "the map marks a doubt where the fox was when he had it" {
  set_time_limit(120s)
  tab = start_game()
  wait(4s)
  tab.press("f")
  wait_for_dawn(tab)
  expect tab.is_visible("Night 1 is over, and it cost you 1 egg.")
    and tab.count(css(".map .nest path")) == 3
  expect tab.texts(css(".stories p")) == ["He never followed you, and took an egg."]
  expect tab.texts(css(".stories li > *")) == ["1", "Saw you fly", "15% doubt"]

  // He set out from (900, 130) toward (1000, 330) at 56 a second, and had walked for about 1.5.
  (x, y) = (number_in(tab, ".pin .spot", "cx"), number_in(tab, ".pin .spot", "cy"))
  expect x.is_near(938.0, 8.0) and (y - 130.0).is_near(2.0 * (x - 900.0), 0.01)
  expect tab.attribute(css(".map .course-round"), "points")?.starts_with("900,130 ") == true
  expect tab.attribute(css(".map .pose-flying"), "points") is not none
  expect tab.count(css(".map .course-nest")) == 1 and tab.count(css(".map .course-bird")) == 0
}

test "every kind of doubt is pinned on his trail, and appears as the replay brings him there" {
  set_time_limit(5m)
  tab = open_game(saved: wary_life(), device: tiny)
  tab.click("Begin the first night")
  var twin = wary_life().next_night()
  act_until(tab, edit twin, fickle, _ => false)
  expect tab.texts(css(".stories li span")) == [
    "Remembered 1 old trick",
    "Knew the spot from before",
    "Thought you looked well",
    "Saw you fly",
    "Lost sight of you",
    "Thought you too far ahead",
    "Wanted the eggs more",
  ]
  expect tab.texts(css(".stories li small")) == [4, 14, 19, 34, 39, 44, 49].map(it => "{it}% doubt")
  expect tab.count(css(".pin")) == 7

  // An SVG is painted in order, so no line may come after a number.
  expect tab.count(css(".map line")) == 7 and tab.count(css(".pin ~ line, .pin ~ * line")) == 0

  for earlier, mark in twin.finished[0].fox.mind.doubts.marks {
    // The slider counts tracks, each of which covers 15 ticks.
    moment = max(1, mark.time.ceil_div(15))
    tab.type("Time of night", "{moment - 1}")
    expect tab.count(css(".pin")) == earlier
    tab.type("Time of night", "{moment}")
    expect tab.count(css(".pin")) == earlier + 1

    newest = ".pin:has(+ .counters)"
    spot = point_in(tab, "{newest} .spot", "cx", "cy")
    expect spot.distance_to(mark.place) < 0.01
      and spot.distance_to(translation_of(tab, ".counters :first-child")) < 15.0
    expect point_in(tab, ".pin-lines :last-child", "x1", "y1") == spot
    expect point_in(tab, ".pin-lines :last-child", "x2", "y2")
      == translation_of(tab, "{newest} .spot + g")
  }
}

// She flutters up as he comes near, so that he's right at the foot of the dunes when he leaps.
fn fluttering(game: Night) -> Wish {
  hunter = game.visit?.fox else return from_behind(game)
  if hunter.mind.attention.course != :bird { return from_behind(game) }
  Wish { heading: Point(0.0, -1.0), drags_wing: true, flies: hunter.place.y < 300.0 }
}

test "a doubt is on the map even if a pounce has carried him far into the dunes" {
  set_time_limit(120s)
  third = Life { nights_done: 2, eggs: 1 }
  tab = open_game(saved: third)
  tab.click("Begin night 3")
  var twin = third.next_night()
  act_until(
    tab,
    edit twin,
    fluttering,
    now => now.visit?.fox.mind.doubts.marks.any(mark => mark.place.y < 120.0) == true,
  )
  expect not twin.is_over()
  wait_for_dawn(tab)
  sheet = tab.bounding_box(css(".map"))
  spots = tab.bounding_boxes(css(".pin .spot"))
  expect spots.size >= 3 and spots.all(spot => spot.y >= sheet.y)
}

test "a good chase is drawn from the dunes to the fish" {
  set_time_limit(120s)
  tab = start_game(device: tiny)
  var twin = fresh_night(1)
  act_out(tab, edit twin)
  expect tab.is_visible("Night 1 is over, and no egg was lost.")

  // There are eight tracks to a second.
  following = twin.finished[0].tracks.filter(track => track.course == :bird)
  expect tab.is_visible(
    "He followed you for {following.size.ceil_div(8)} seconds, and settled for a fish."
  )
  trail = following.map(track => "{track.fox.x.round()},{track.fox.y.round()}").join(" ")
  expect tab.attribute(css(".map .course-bird"), "points")?.starts_with(trail) == true
  expect following[0].fox.y < 400.0 and following[following.size - 1].fox.y > 800.0
}

test "a replay brings each doubt in at its time, and the slider takes over from it" {
  set_time_limit(120s)
  tab = start_game()
  wait(8s)
  tab.press("f")
  wait_for_dawn(tab)

  // She flew 6 seconds after he came, which is 48 tracks, or 1.92 seconds of replay.
  tab.click("Replay")
  wait(1800ms)
  expect tab.count(css(".pin")) == 0 and tab.count(css(".counters")) == 1
  wait(300ms)
  expect tab.count(css(".pin")) == 1 and tab.count(css(".map .course-nest")) == 0

  tab.type("Time of night", "10")
  wait(1s)
  expect tab.value("Time of night") == "10" and tab.count(css(".pin")) == 0
  expect tab.count(css(".map .nest path")) == 4
  tab.click("Replay")
  wait(10s)
  expect tab.count(css(".map .course-nest")) == 1 and tab.count(css(".counters")) == 0
}

test "Stop holds a replay where it is, and Replay goes on from there" {
  set_time_limit(120s)
  tab = open_game(saved: dusk_of(2, :west), device: tiny)
  tab.click("Begin night 1")
  wait_for_dawn(tab)
  tab.click("Replay")
  wait(1s)
  tab.click("Stop")
  expect tab.value("Time of night") == "25"
  wait(2s)
  expect tab.value("Time of night") == "25"
  tab.click("Replay")
  wait(1s)
  expect tab.value("Time of night") == "50"
}

test "the legend has eight entries, and from summer 2 a ninth for last summer's scrape" {
  set_time_limit(120s)
  (summer, count, last) = each((1, 8, "flying"), (2, 9, "Last summer's scrape"))
  tab = open_game(saved: Life { ..dusk_of(summer, :west), nights_done: 1 }, device: tiny)
  tab.click("Begin night 2")
  wait_for_dawn(tab)
  entries = tab.texts(css(".legend li"))
  expect entries.size == count and entries[7] == "flying" and entries.last() == last
}

test "a fox's tab shows his chase alone" {
  set_time_limit(120s)
  tab = start_game()
  wait_for_dawn(tab)
  expect tab.is_visible("He had no doubts.")
  tab.click("Go on")
  tab.click("Begin night 2")
  wait(4s)
  tab.press("f")
  wait_for_dawn(tab)
  expect tab.is_visible("Night 2 is over, and it cost you 2 eggs.")
  expect tab.texts(css(".map .name")) == ["Sorrel", "Bracken"]
  expect tab.texts(css(".stories li span")) == ["Saw you fly", "Remembered 1 old trick"]
  expect tab.texts(css(".pin text")) == ["1", "2"]

  tab.click(role(:tab, "Bracken"))
  expect tab.texts(css(".map .name")) == ["Bracken"] and tab.texts(css(".pin text")) == ["1"]
  expect tab.texts(css(".stories li > *")) == ["1", "Remembered 1 old trick", "4% doubt"]
  expect number_in(tab, ".pin .spot", "cx") == 1330.0
}

test "in any replay, each egg stays in the nest until the moment that a fox gets there" {
  set_time_limit(5m)
  tab = open_game(saved: Life { nights_done: 1, eggs: 3 })
  tab.click("Begin night 2")
  wait_for_dawn(tab)
  var twin = fresh_night(2, eggs: 3)
  play_out(edit twin, _ => Wish {})

  for (title, first, last) in [("All night", 0, 1), ("Sorrel", 0, 0), ("Bracken", 1, 1)] {
    tab.click(role(:tab, title))
    var start = 0
    for raids in first..=last {
      tracks = twin.finished[raids].tracks
      before = tracks.find_where(it => it.fox.distance_to(Point(1000.0, 640.0)) < 38.0)
        else panic("no raid")
      for (moment, lost) in [(0, 0), (before, 0), (before + 1, 1), (tracks.size, 1)] {
        tab.type("Time of night", "{start + moment}")
        expect tab.count(css(".map .nest path")) == 3 - raids - lost
      }

      start += tracks.size
    }
  }
}
