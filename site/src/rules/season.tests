import ./players { absent, play_out, skilled }
import ./plover { Wish }

fn play_night(edit season: Season, player: fn(Night) -> Wish) -> Night {
  var game = season.next_night()
  play_out(edit game, player)
  season = season.after(game)
  game
}

test "a skilled player can hatch the whole clutch, though the foxes grow wary" {
  var season = Season {}
  for _ in 0..4 { _ = play_night(edit season, skilled) }
  last = play_night(edit season, skilled)
  expect last.finished.all(past => past.fox.mind.doubts.percent > 0)
  expect season.is_over() and season.eggs == 4
}

test "an unguarded nest is empty by the third dawn" {
  var season = Season {}
  while not season.is_over() { _ = play_night(edit season, absent) }
  expect (season.nights_done, season.eggs) == (3, 0)
}

test "a fox remembers only what he saw for himself" {
  var season = Season {}
  _ = play_night(edit season, absent)
  expect season.memories.map(memory => memory.nest) == [plans.nest(), none, none, none]

  season = Season {}
  _ = play_night(edit season, skilled)
  _ = play_night(edit season, skilled)
  expect season.memories.map(memory => memory.tricks.size) == [2, 1, 0, 0]
}
