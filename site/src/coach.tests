import ./rules/players { absent, fresh_night, skilled }
import ./rules/plover { Wish }

fn lines_heard(player: fn(Night) -> Wish) -> List<Text> {
  var game = fresh_night(0), lines = List<Text>()
  while not game.is_over() {
    if lines.last() != advice(game) { lines.push(advice(game)) }
    game.step(player(game))
  }

  lines
}

test "the coach talks a player through a good chase" {
  expect lines_heard(skilled) == [
    "Bracken is stirring in the dunes.",
    "Get inside his gold ring, and drag your wing.",
    "His ears are on you. Keep limping.",
    "Lead him to a fish. Run when he's close, then limp again.",
    "He has smelled the fish.",
    "He settles for the fish. Well acted!",
    "The sky is growing pale.",
  ]
}

test "the coach warns before an egg goes" {
  expect lines_heard(absent)[2..4]
    == ["He's after the eggs! Limp close to draw him off.", "He has taken an egg."]
}
