import ./rules/players { absent, fresh_night, skilled }
import ./rules/plover { Wish }

fn heard(player: fn(Night) -> Wish) -> List<Cue> {
  var game = fresh_night(0), found = List<Cue>()
  while not game.is_over() {
    before = audible(game)
    game.step(player(game))
    found += between(before, audible(game))
  }

  found
}

test "each turn of a chase sounds once" {
  expect heard(absent) == [:scented, :egg_lost]
  expect heard(skilled).filter(cue => cue != :peep) == [:hooked, :fish_taken]
}
