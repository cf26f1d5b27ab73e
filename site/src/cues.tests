import ./rules/players { absent, straight_to_fish }
import ./rules/plover { Wish }
import ./rules/point { Point }
import ./rules/setups { fresh_night }

// The sounds of night 1, up to and including the first tick that `is_last` accepts.
fn heard(player: fn(Night) -> Wish, is_last: fn(Night) -> Bool) -> List<Cue> {
  var game = fresh_night(1), found = List<Cue>()
  while not is_last(game) {
    before = audible(game)
    game.step(player(game))
    found += between(before, audible(game))
  }

  found
}

test "each turn of a chase sounds once" {
  expect heard(absent, Night.is_over) == [:scented, :egg_lost]
  expect heard(straight_to_fish, Night.is_over).filter(cue => cue != :peep)
    == [:hooked, :fish_taken]
}

test "a bird who limps until she's caught hears him hooked, his growl and her own wings" {
  expect heard(
    game => Wish { heading: Point(1000.0, 400.0) - game.bird.place, drags_wing: true },
    game => game.bird.is_bolting(),
  ) == [:peep, :hooked, :growl, :wingbeats]
}
