// What a test may do to a night, and the game may not.

// This puts the bird, and the fox who's on the beach, just as the test wants them.
pub fn put_on_beach(edit game: Night, take hunter: Fox, bird: Plover) {
  edit current = game.visit else panic("he hasn't come")
  current.fox = hunter
  game.bird = bird
}
