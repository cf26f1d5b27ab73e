// What the page shows of a fox who sees through her.
import test_tabs { BrowserTab, css, role }
import ./driver { act_until, map_button, open_game, tiny, wait_for_dawn }
import ./readings { meter }
import ./rules/night { Night }
import ./rules/players { limping_by }
import ./rules/plover { Wish }
import ./rules/point { Point }
import ./rules/setups { fox_in, wary_sorrel }
import ./rules/ticks { second }

with test_tabs

// She leads him east, and once he's well clear of the nest she flies until his doubt is 100.
fn wearing_him_out(game: Night) -> Wish {
  here = game.bird.place
  hunter = game.visit?.fox else return Wish { heading: Point(1250.0, 280.0) - here }
  station = hunter.place + (Point(1900.0, 280.0) - hunter.place).with_length(115.0)
  Wish {
    heading: (station - here) / 20.0,
    drags_wing: 100.0 < here.distance_to(hunter.place) < hunter.mind.chase_range() - 10.0,
    flies: hunter.place.x > 1400.0 and hunter.mind.doubts.percent < 100,
  }
}

fn is_far_chase(game: Night) -> Bool {
  game.visit?.fox is some(it)
    and it.place.x > 1570.0
    and it.mind.doubts.percent == 100
    and it.mind.attention.ears == :bird
    and it.mind.attention.course == :bird
    and it.gait == :walking
    and game.bird.pose == :limping
    and game.bird.rest_left == 0
}

// This plays until he's following her near (1600, 280), with a doubt of 100.
pub fn chased_at_full_doubt() -> (BrowserTab, Night) {
  tab = open_game(saved: wary_sorrel(), device: tiny)
  tab.click("Begin night 2")
  var twin = wary_sorrel().next_night()
  act_until(tab, edit twin, wearing_him_out, is_far_chase)
  expect twin.finished.is_empty() and fox_in(twin).place.distance_to(Point(1600.0, 280.0)) < 100.0
  (tab, twin)
}

// She limps about 100 from him for this many ticks, the first of which may be a takeoff.
pub fn limp_on(tab: BrowserTab, edit twin: Night, ticks: Int, flies: Bool = false) {
  start = fox_in(twin).mind.time
  act_until(
    tab,
    edit twin,
    now => Wish {
      ..limping_by(100.0, now),
      drags_wing: 90.0 < now.bird.place.distance_to(fox_in(now).place) < 130.0,
      flies: flies and fox_in(now).mind.time == start,
    },
    now => fox_in(now).mind.time >= start + ticks,
  )
}

test "for five seconds the page says that he has seen through her, and that he doesn't want her" {
  set_time_limit(5m)
  var (tab, twin) = chased_at_full_doubt()
  expect meter(tab, "Wants you") is some(1..=100)
  var limps = 0
  for frame in 0..20 {
    limp_on(tab, edit twin, second / 4, flies: frame == 0)
    if tab.name_of(css("canvas")).ends_with("dragging a wing") { limps += 1 }
    expect meter(tab, "Wants you") == 0 and tab.is_visible("Ears on the eggs")
    expect tab.texts(css(".coach")) == ["He's seen through you. Get ahead of him, and try again."]
  }

  expect limps >= 4
  limp_on(tab, edit twin, second / 4)
  expect not tab.has_text(css(".coach"), "seen through")
  limp_on(tab, edit twin, second * 7 / 4)
  expect meter(tab, "Wants you") is some(1..=100)
  expect tab.is_visible("Ears on you") and fox_in(twin).mind.attention.course == :bird
}

test "the map pins each flight at 100 and one 'Saw through the act', and has them after a reload" {
  set_time_limit(5m)
  var (tab, twin) = chased_at_full_doubt()
  (start, earlier) = (fox_in(twin).mind.time, fox_in(twin).mind.doubts.marks.size)
  act_until(
    tab,
    edit twin,
    now => Wish { flies: fox_in(now).mind.time - start is 0 | 360 },
    now => fox_in(now).mind.time > start + 4 * second,
  )
  wait_for_dawn(tab)

  for _ in 0..2 {
    tab.click(role(:tab, "Sorrel"))
    expect tab.texts(css(".stories li span"))[earlier..]
      == ["Saw you fly", "Saw through the act", "Saw you fly"]
    expect tab.texts(css(".stories li small"))[earlier..] == List.filled(3, "100% doubt")
    expect tab.count(css(".pin")) == earlier + 3
    for mark in fox_in(twin).mind.doubts.marks[earlier..] {
      expect tab.count(
        css(".pin .spot[cx^='{mark.place.x.floor()}'][cy^='{mark.place.y.floor()}']")
      ) > 0
    }

    tab.reload()
    tab.click(map_button)
  }
}
