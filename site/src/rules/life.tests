import ./players {
  absent, fickle, flighty, play_night, play_out, round_the_hazards, straight_to_fish,
}
import ./plover { Wish }
import ./senses

test "a skilled player can hatch the whole clutch, though the foxes grow wary" {
  var life = Life {}
  for _ in 0..4 { _ = play_night(edit life, straight_to_fish) }
  last = play_night(edit life, straight_to_fish)
  expect last.finished.all(past => past.fox.mind.doubts.percent > 0)
  expect life.is_summer_over() and life.eggs == 4
}

test "an unguarded nest is empty by the third dawn" {
  var life = Life {}
  while not life.is_summer_over() { _ = play_night(edit life, absent) }
  expect (life.nights_done, life.eggs) == (3, 0)
}

test "a fox remembers only what he saw for himself" {
  var life = Life {}
  _ = play_night(edit life, absent)
  expect life.memories.map(memory => memory.nest) == [first_nest, none, none, none]

  life = Life {}
  _ = play_night(edit life, straight_to_fish)
  _ = play_night(edit life, straight_to_fish)
  expect life.memories.map(memory => memory.tricks.size) == [2, 1, 0, 0]
}

// For each visit: the ticks that it lasted, the ticks that he followed her, and his last doubt.
fn summer_in_brief(player: fn(Night) -> Wish) -> List<(Int, Int, Int)> {
  var life = Life {}, visits = List<(Int, Int, Int)>()
  while not life.is_summer_over() {
    for past in play_night(edit life, player).finished {
      following = past.tracks.count(track => track.course == :bird) * 15
      visits.push((past.fox.mind.time, following, past.fox.mind.doubts.percent))
    }
  }

  visits
}

// These were recorded from the game as it was released. Only a change of its rules may alter them.
test "the same moves give the same nights as they always have" {
  expect summer_in_brief(absent) == [(2538, 0, 0), (2307, 0, 0), (1905, 0, 0), (3041, 0, 0)]
  expect summer_in_brief(straight_to_fish) == [
    (2123, 1425, 0), (1704, 1095, 0), (2459, 1815, 4), (1665, 1080, 0), (1893, 1095, 8),
    (1854, 1320, 14), (2059, 1440, 0), (2505, 1785, 28), (2470, 1755, 14), (1826, 1290, 22),
    (1670, 1065, 8), (1591, 660, 12), (2055, 945, 19),
  ]
  expect summer_in_brief(fickle)
    == [(3604, 870, 35), (5507, 1515, 60), (2638, 705, 46), (3155, 735, 30)]
}

const first_nest = Point(1000.0, 640.0)

test "whatever hatched, the next summer has four eggs at her pick, and the last scrape as a hollow" {
  ending = each(Life { nights_done: 5, eggs: 3 }, Life { nights_done: 2, eggs: 0 })
  second = ending.next_summer(:east)
  dusk = second.next_night()
  expect (second.summer(), second.nights_done, dusk.eggs) == (2, 0, 4)
  expect dusk.nest == Point(1220.0, 540.0) and dusk.hollow == first_nest
  expect dusk.bird.place == Point(1266.0, 526.0)

  third = Life { ..second, nights_done: 5 }.next_summer(:west)
  expect third.nest() == Point(1430.0, 660.0) and third.hollow() == Point(1220.0, 540.0)
}

test "a fox keeps the nest's place over just one winter" {
  var life = Life {}
  while not life.is_summer_over() { _ = play_night(edit life, absent) }
  second = life.next_summer(:west)
  expect second.memories.map(it => it.old_scrape) == [first_nest, first_nest, first_nest, none]
  expect second.memories.all(it => it.nest is none)

  third = Life { ..second, nights_done: 5 }.next_summer(:west)
  expect third.memories.all(it => it == Memory {})
}

// Where the first fox is at each tick, until he sees or smells the nest.
fn track_until_he_senses_it(life: Life) -> List<Point> {
  var game = life.next_night(), track = List<Point>()
  loop {
    game.step(Wish {})
    hunter = game.visit?.fox else continue
    track.push(hunter.place)
    if hunter.place.distance_to(game.nest) <= 85.0 { return track }
    if senses.whiff_at(hunter.place, game.nest, game.wind) is not none { return track }
  }
}

test "whichever scrape she picks, the first fox walks the same track until he senses it" {
  winters = List.filled(each(0..4), Winter { chicks: 2, pick: each(Pick.all) })
  ended = Life { nights_done: 5, winters }
  memory = each(Memory {}, Memory { tricks: [Point(700.0, 300.0)], nest: ended.nest() })
  runs = Pick.all.map(pick => Life { ..ended, memories: List.filled(4, memory) }.next_summer(pick))
  for one in runs {
    for other in runs {
      (here, there) = (one.next_night(), other.next_night())
      expect (here.wind, here.fish, here.watchers) == (there.wind, there.fish, there.watchers)
      (his, theirs) = (track_until_he_senses_it(one), track_until_he_senses_it(other))
      shared = min(his.size, theirs.size)
      expect shared > 120 and his[..shared] == theirs[..shared]
    }
  }
}

// Calls `play` for each summer of every life that she could pick, and goes on from how it ends.
fn in_every_life(dusk: Life, play: fn(Life) -> Life) {
  var summers_to_play: List<Life> = [dusk]
  while summers_to_play.pop() is some(next) {
    ending = play(next)
    if ending.can_come_back() {
      summers_to_play += Pick.all.map(pick => ending.next_summer(pick))
    }
  }
}

fn played_out(take life: Life, player: fn(Night) -> Wish) -> Life {
  while not life.is_summer_over() { _ = play_night(edit life, player) }
  life
}

test "in every life that she could pick, a player who does nothing loses every egg" {
  set_time_limit(120s)
  var summers_played = 0
  in_every_life(Life {}, dusk => {
    summers_played += 1
    ending = played_out(dusk, _ => Wish {})
    expect ending.eggs == 0
    ending
  })

  expect summers_played == 1 + 3 + 9 + 27 + 81
}

test "a fox who was still in the dunes when the last egg went remembers her flight next summer" {
  var life = Life { nights_done: 1, eggs: 1 }, game = life.next_night()
  game.step(Wish { flies: true })
  play_out(edit game, absent)
  expect game.finished.map(past => past.fox.name) == [:sorrel]
  expect life.after(game).next_summer(:west).memories.map(it => it.tricks.size) == [1, 1, 0, 0]
}

test "in every life that she could pick, good play hatches every egg" {
  set_time_limit(5m)
  first = played_out(Life {}, round_the_hazards)
  expect first.eggs == 4
  in_every_life(first.next_summer(each(Pick.all)), dusk => {
    ending = played_out(dusk, round_the_hazards)
    expect ending.eggs == 4
    ending
  })
}

test "at every scrape, good play and doing nothing end as they should, whatever last summer taught" {
  set_time_limit(5m)
  winters = List.filled(each(0..4), Winter { chicks: 0, pick: each(Pick.all) })
  ended = Life { nights_done: 5, winters }
  tricks = [Point(500.0, 300.0), Point(1000.0, 300.0), Point(1500.0, 300.0)]
  memory = each(Memory {}, Memory { tricks, nest: ended.nest() })
  dusk = Life { ..ended, memories: List.filled(4, memory) }.next_summer(each(Pick.all))
  expect played_out(dusk, round_the_hazards).eggs == 4
  expect played_out(dusk, _ => Wish {}).eggs == 0
}

test "once the fish are gone, a fox who's held off for 70 seconds goes home with nothing" {
  var life = Life { nights_done: 2, winters: [Winter { chicks: 4, pick: each(Pick.all) }] }
  game = play_night(edit life, round_the_hazards)
  expect game.finished.map(past => past.fox.haul) == [some(:fish), none] and life.eggs == 4
  expect game.finished[1].tracks.first_where(it => it.course == :home)?.time == 70 * 120 + 76
}

// She flies freely, until a hunting fox at 100 sees her take off. This gives the ticks until then,
// or until dawn, with a checksum of where each fox was and what he wanted at every one of them.
fn until_a_flight_at_100(dusk: Life) -> (Int, Int) {
  var game = dusk.next_night(), ticks = 0, sum = 0.0
  while not game.is_over() {
    is_sure = game.visit?.fox.mind is some(it)
      and it.doubts.percent == 100
      and it.attention.ears is not :fish | :home
    game.step(flighty(game))
    if is_sure and game.bird.pose == :taking_off { break }
    ticks += 1
    if game.visit?.fox is some(it) {
      sum += it.place.x + it.place.y + 100.0 * it.mind.pulls.bird + F64(it.mind.doubts.percent)
    }
  }

  (ticks, sum.to_int_clamped())
}

// These were recorded from the game as it was before any fox could see through her.
test "until a hunting fox at 100 sees her take off, each night plays as it did before" {
  nights = List.filled_by(25, i => Life {
    nights_done: i % 5,
    memories: List.filled(4, Memory { tricks: List.filled(i % 11, Point(1000.0, 300.0)) }),
    winters: List.filled(i / 5, Winter { chicks: 4, pick: Pick.all[i % 3] }),
  })

  expect nights.map(until_a_flight_at_100) == [
    (2583, 2328230), (1307, 1886463), (5493, 7194646), (2034, 3304265), (3443, 5989857),
    (1730, 1366057), (1506, 2770084), (1645, 1115245), (1157, 1976786), (1272, 776271),
    (1313, 1493731), (1987, 2641645), (1961, 2789240), (2949, 3740887), (1715, 2088471),
    (1668, 2578988), (1520, 2155268), (1446, 1890627), (1380, 1829834), (1035, 1165329),
    (1804, 1581650), (1041, 788608), (5649, 7403529), (5756, 7648607), (3646, 5900451),
  ]
}
