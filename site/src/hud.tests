import test_tabs { BrowserTab, becomes_true, css, wait }
import ./driver { start_game }

with test_tabs

fn meter(tab: BrowserTab, label: Str) -> Int? {
  tab.attribute(css("[aria-label='{label}']"), "aria-valuenow")?.to_int()
}

test "the panel shows his ears turn to the eggs before one goes" {
  set_time_limit(120s)
  tab = start_game()
  wait(3s)
  expect tab.texts(css(".fox-panel :is(small, h2, p)"))
    == ["Fox 1 of 1", "Bracken", "Ears on his round"]
  expect becomes_true(20s, () => tab.is_visible("Ears on the eggs"))
  wait(1s)
  expect tab.count(css(".face.ears-nest")) == 1 and tab.name_of(css(".eggs")) == "4 of 4 eggs"
  expect meter(tab, "Wants you") == 0 and meter(tab, "Wants eggs") is some(32..=72)
  expect becomes_true(20s, () => tab.is_visible("He has taken an egg."))
  expect tab.name_of(css(".eggs")) == "3 of 4 eggs" and tab.count(css(".eggs .lost")) == 1
}

test "each flight adds to the doubt that's shown" {
  set_time_limit(120s)
  tab = start_game()
  wait(3s)
  for expected in [0, 15, 30] {
    expect meter(tab, "Doubt") == expected
    tab.press("f")
    wait(2s)
  }
}

test "Space drags her wing even while the Pause button has the focus" {
  set_time_limit(120s)
  tab = start_game()
  tab.focus("Pause")
  tab.press("space")
  expect not tab.is_visible("Carry on")
  tab.click("Pause")
  expect tab.is_visible("Carry on")
}

test "the sound stays off after a reload" {
  set_time_limit(120s)
  tab = start_game()
  tab.press("m")
  tab.reload()
  tab.click("Begin the first night")
  tab.click("Turn the sound on")
  expect tab.is_visible("Turn the sound off")
}
