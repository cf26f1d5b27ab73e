import ./players { absent, fickle, play_out, skilled }
import ./plover { Wish }

fn play_night(edit season: Season, player: fn(Night) -> Wish) -> Night {
  var game = season.next_night()
  play_out(edit game, player)
  season = season.after(game)
  game
}

test "a skilled player can hatch the whole clutch, though the foxes grow wary" {
  var season = Season {}
  for _ in 0..4 { _ = play_night(edit season, skilled) }
  last = play_night(edit season, skilled)
  expect last.finished.all(past => past.fox.mind.doubts.percent > 0)
  expect season.is_over() and season.eggs == 4
}

test "an unguarded nest is empty by the third dawn" {
  var season = Season {}
  while not season.is_over() { _ = play_night(edit season, absent) }
  expect (season.nights_done, season.eggs) == (3, 0)
}

test "a fox remembers only what he saw for himself" {
  var season = Season {}
  _ = play_night(edit season, absent)
  expect season.memories.map(memory => memory.nest) == [plans.nest(), none, none, none]

  season = Season {}
  _ = play_night(edit season, skilled)
  _ = play_night(edit season, skilled)
  expect season.memories.map(memory => memory.tricks.size) == [2, 1, 0, 0]
}

// For each visit: the ticks that it lasted, the ticks that he followed her, and his last doubt.
fn season_in_brief(player: fn(Night) -> Wish) -> List<(Int, Int, Int)> {
  var season = Season {}, visits = List<(Int, Int, Int)>()
  while not season.is_over() {
    for past in play_night(edit season, player).finished {
      following = past.tracks.count(track => track.course == :bird) * 15
      visits.push((past.fox.mind.time, following, past.fox.mind.doubts.percent))
    }
  }

  visits
}

// These were recorded from the game as it was released. Only a change of its rules may alter them.
test "the same moves give the same nights as they always have" {
  expect season_in_brief(absent) == [(2538, 0, 0), (2307, 0, 0), (1905, 0, 0), (3041, 0, 0)]
  expect season_in_brief(skilled) == [
    (2123, 1425, 0), (1704, 1095, 0), (2459, 1815, 4), (1665, 1080, 0), (1893, 1095, 8),
    (1854, 1320, 14), (2059, 1440, 0), (2505, 1785, 28), (2470, 1755, 14), (1826, 1290, 22),
    (1670, 1065, 8), (1591, 660, 12), (2055, 945, 19),
  ]
  expect season_in_brief(fickle)
    == [(3604, 870, 35), (5507, 1515, 60), (2638, 705, 46), (3155, 735, 30)]
}
