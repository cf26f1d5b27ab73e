// What the page shows of a fox who sees through her.
import test_tabs { css, role }
import ./driver { act_until, chased_at_full_doubt, limp_on, map_button, wait_for_dawn }
import ./readings { meter }
import ./rules/plover { Wish }
import ./rules/setups { fox_in }
import ./rules/ticks { second }

with test_tabs

test "for five seconds the page says that he has seen through her, and that he doesn't want her" {
  set_time_limit(5m)
  var (tab, twin) = chased_at_full_doubt()
  expect meter(tab, "Wants you") is some(1..=100)
  var limps = 0
  for frame in 0..20 {
    limp_on(tab, edit twin, second / 4, flies: frame == 0)
    if tab.name_of(css("canvas")).ends_with("dragging a wing") { limps += 1 }
    expect meter(tab, "Wants you") == 0 and tab.is_visible("Ears on the eggs")
    expect tab.texts(css(".coach")) == ["He's seen through you. Get ahead of him, and try again."]
  }

  expect limps >= 4
  limp_on(tab, edit twin, second / 4)
  expect not tab.has_text(css(".coach"), "seen through")
  limp_on(tab, edit twin, second * 7 / 4)
  expect meter(tab, "Wants you") is some(1..=100)
  expect tab.is_visible("Ears on you") and fox_in(twin).mind.attention.course == :bird
}

test "the map pins each flight at 100 and one 'Saw through the act', and has them after a reload" {
  set_time_limit(5m)
  var (tab, twin) = chased_at_full_doubt()
  (start, earlier) = (fox_in(twin).mind.time, fox_in(twin).mind.doubts.marks.size)
  act_until(
    tab,
    edit twin,
    now => Wish { flies: fox_in(now).mind.time - start is 0 | 360 },
    now => fox_in(now).mind.time > start + 4 * second,
  )
  wait_for_dawn(tab)

  for _ in 0..2 {
    tab.click(role(:tab, "Sorrel"))
    expect tab.texts(css(".stories li span"))[earlier..]
      == ["Saw you fly", "Saw through the act", "Saw you fly"]
    expect tab.texts(css(".stories li small"))[earlier..] == List.filled(3, "100% doubt")
    expect tab.count(css(".pin")) == earlier + 3
    for mark in fox_in(twin).mind.doubts.marks[earlier..] {
      expect tab.count(
        css(".pin .spot[cx^='{mark.place.x.floor()}'][cy^='{mark.place.y.floor()}']")
      ) > 0
    }

    tab.reload()
    tab.click(map_button)
  }
}
