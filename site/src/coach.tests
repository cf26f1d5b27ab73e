import ./rules/players { absent, fresh_night, leading_to, skilled }
import ./rules/plover { Wish }
import ./rules/point { Point }
import ./rules/ticks { second }

fn lines_heard(player: fn(Night) -> Wish) -> List<Text> {
  var game = fresh_night(0), lines = List<Text>()
  while not game.is_over() {
    if lines.last() != advice(game) { lines.push(advice(game)) }
    game.step(player(game))
  }

  lines
}

test "the coach talks a player through a good chase" {
  expect lines_heard(skilled) == [
    "Bracken is stirring in the dunes.",
    "Get inside his gold ring, and drag your wing.",
    "His ears are on you. Keep limping.",
    "Lead him to a fish. Run when he's close, then limp again.",
    "He has smelled the fish.",
    "He settles for the fish. Well acted!",
    "The sky is growing pale.",
  ]
}

test "the coach warns before an egg goes" {
  expect lines_heard(absent)[2..4]
    == ["He's after the eggs! Limp close to draw him off.", "He has taken an egg."]
}

// She keeps him to the west for this many seconds, and then leads him east, below the nest.
fn stalling(seconds: Int, game: Night) -> Wish {
  is_time = game.visit is some(it) and it.fox.mind.time > seconds * second
  leading_to(Point(if is_time { 1400.0 } else { 700.0 }, 800.0), game)
}

test "a fox who's said to go home hungry does, even if the nest is on his way" {
  seconds = each(63..70)
  lines = lines_heard(game => stalling(seconds, game))
  expect lines[lines.size - 2..]
    == ["He gives up, and goes home hungry.", "The sky is growing pale."]
}
