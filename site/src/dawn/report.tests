import test_tabs { BrowserTab, css, role, wait }
import ../driver { act_out, start_game, wait_for_dawn }
import ../rules/players { fresh_night }

with test_tabs

fn number_in(tab: BrowserTab, selector: Str, attribute: Str) -> F64 {
  tab.attribute(css(selector), attribute)?.to_float() else panic("no {attribute}")
}

test "the map marks a doubt where the fox was when he had it" {
  set_time_limit(120s)
  tab = start_game()
  wait(4s)
  tab.press("f")
  wait_for_dawn(tab)
  expect tab.is_visible("Night 1 cost you 1 egg.") and tab.count(css(".map .nest path")) == 3
  expect tab.texts(css(".stories p")) == ["He never followed you, and took an egg."]
  expect tab.texts(css(".stories li > *")) == ["1", "Saw you fly", "15% doubt"]

  // He set out from (900, 130) toward (1000, 330) at 56 a second, and had walked for about 1.5.
  (x, y) = (number_in(tab, ".pin .spot", "cx"), number_in(tab, ".pin .spot", "cy"))
  expect x.is_near(938.0, 8.0) and (y - 130.0).is_near(2.0 * (x - 900.0), 0.01)
  expect tab.attribute(css(".map .course-round"), "points")?.starts_with("900,130 ") == true
  expect tab.attribute(css(".map .pose-flying"), "points") is not none
  expect tab.count(css(".map .course-nest")) == 1 and tab.count(css(".map .course-bird")) == 0
}

test "a good chase is drawn from the dunes to the fish" {
  set_time_limit(120s)
  tab = start_game()
  tab.resize(320, 240)
  var twin = fresh_night(0)
  act_out(tab, edit twin)
  expect tab.is_visible("Night 1 is over, and no egg was lost.")

  // There are eight tracks to a second.
  following = twin.finished[0].tracks.filter(track => track.course == :bird)
  expect tab.is_visible(
    "He followed you for {following.size.ceil_div(8)} seconds, and settled for a fish."
  )
  trail = following.map(track => "{track.fox.x.round()},{track.fox.y.round()}").join(" ")
  expect tab.attribute(css(".map .course-bird"), "points")?.starts_with(trail) == true
  expect following[0].fox.y < 400.0 and following[following.size - 1].fox.y > 800.0
}

test "a replay brings each doubt in at its time, and the slider takes over from it" {
  set_time_limit(120s)
  tab = start_game()
  wait(8s)
  tab.press("f")
  wait_for_dawn(tab)

  // She flew 6 seconds after he came, which is 48 tracks, or 1.92 seconds of replay.
  tab.click("Replay")
  wait(1800ms)
  expect tab.count(css(".pin")) == 0 and tab.count(css(".counters")) == 1
  wait(300ms)
  expect tab.count(css(".pin")) == 1 and tab.count(css(".map .course-nest")) == 0

  tab.type("Time of night", "10")
  wait(1s)
  expect tab.value("Time of night") == "10" and tab.count(css(".pin")) == 0
  tab.click("Replay")
  wait(10s)
  expect tab.count(css(".map .course-nest")) == 1 and tab.count(css(".counters")) == 0
}

test "a fox's tab shows his chase alone" {
  set_time_limit(120s)
  tab = start_game()
  wait_for_dawn(tab)
  expect tab.is_visible("He had no doubts.")
  tab.click("Go on")
  tab.click("Begin night 2")
  wait(4s)
  tab.press("f")
  wait_for_dawn(tab)
  expect tab.is_visible("Night 2 cost you 2 eggs.")
  expect tab.texts(css(".map .name")) == ["Sorrel", "Bracken"]
  expect tab.texts(css(".stories li span")) == ["Saw you fly", "Remembered 1 old trick"]
  expect tab.texts(css(".pin text")) == ["1", "2"]

  tab.click(role(:tab, "Bracken"))
  expect tab.texts(css(".map .name")) == ["Bracken"] and tab.texts(css(".pin text")) == ["1"]
  expect tab.texts(css(".stories li > *")) == ["1", "Remembered 1 old trick", "4% doubt"]
  expect number_in(tab, ".pin .spot", "cx") == 1330.0
}
