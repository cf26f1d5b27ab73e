import test_tabs { becomes_true, css, role, wait }
import ./driver { act_until, open_game, start_game, tiny }
import ./readings { meter }
import ./rules/life { Life }
import ./rules/players { round_the_hazards }
import ./rules/setups { mean_tide }

with test_tabs

test "the panel shows his ears turn to the eggs before one goes" {
  set_time_limit(120s)
  tab = start_game()
  wait(3s)
  expect tab.texts(css(".fox-panel :is(small, h2, p)"))
    == ["Fox 1 of 1", "Bracken", "Ears on his round"]
  expect becomes_true(20s, () => tab.is_visible("Ears on the eggs"))
  wait(1s)
  expect tab.count(css(".face.ears-nest")) == 1 and tab.name_of(css(".eggs")) == "4 of 4 eggs"
  expect meter(tab, "Wants you") == 0 and meter(tab, "Wants eggs") is some(32..=72)
  expect becomes_true(20s, () => tab.is_visible("He has taken an egg."))
  expect tab.name_of(css(".eggs")) == "3 of 4 eggs" and tab.count(css(".eggs .lost")) == 1
}

test "the panel names each fox in his turn, and is gone between them" {
  set_time_limit(120s)
  tab = open_game(saved: Life { nights_done: 1 }, device: tiny)
  tab.click("Begin night 2")
  var shown = List<Text>()
  while not tab.is_visible("Dawn") {
    heading = tab.texts(css(".fox-panel :is(small, h2)")).join(", ")
    expect tab.is_visible(css(".fox-panel")) == (heading != "")
    if shown.last() != heading { shown.push(heading) }
    wait(1s)
  }

  expect shown == ["", "Fox 1 of 2, Sorrel", "", "Fox 2 of 2, Bracken", ""]
}

test "each flight adds to the doubt that's shown" {
  set_time_limit(120s)
  tab = start_game()
  wait(3s)
  for expected in [0, 15, 30] {
    expect meter(tab, "Doubt") == expected
    tab.press("f")
    wait(2s)
  }
}

test "Space drags her wing even while the Pause button has the focus" {
  set_time_limit(120s)
  tab = start_game()
  tab.focus("Pause")
  tab.press("space")
  expect not tab.is_visible("Carry on")
  tab.click("Pause")
  expect tab.is_visible("Carry on")
}

test "the sound stays off after a reload" {
  set_time_limit(120s)
  tab = start_game()
  tab.press("m")
  tab.reload()
  tab.click("Begin the first night")
  tab.click("Turn the sound on")
  expect tab.is_visible("Turn the sound off")
}

test "once the fish are gone, his panel counts down from 70, and then he goes home with nothing" {
  set_time_limit(5m)
  tab = open_game(saved: mean_tide(), device: tiny)
  tab.click("Begin night 3")
  var twin = mean_tide().next_night(), shown = List<Text>()
  act_until(tab, edit twin, round_the_hazards, now => {
    timers = tab.texts(role(:timer))
    if now.finished.is_empty() { expect timers.is_empty() }
    if timers.first() is some(timer) and shown.last() != timer { shown.push(timer) }
    if not timers.is_empty() { expect not tab.has_text(css(".coach"), "to a fish") }
    false
  })

  expect shown.filter(it => it != "Gives up in 0 s")
    == List.filled_by(70, i => "Gives up in {70 - i} s")
  expect tab.is_visible("Night 3 is over, and no egg was lost.")
  expect tab.texts(css(".stories h2 + p"))[1].ends_with("and went home hungry.")
}
