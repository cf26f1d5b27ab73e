import ./rules/life { Life }
import ./rules/memory { Memory }
import ./rules/players {
  absent, fickle, leading_to, limping_by, round_the_hazards, straight_to_fish,
}
import ./rules/plover { Wish }
import ./rules/point { Point }
import ./rules/setups {
  be_caught, chased_by_sorrel, dusk_of, far_chase, fish_smelled, fox_in, fresh_night, mean_tide,
  take_off,
}
import ./rules/summers { Pick }
import ./rules/ticks { second }

fn lines_heard(player: fn(Night) -> Wish) -> List<Text> {
  var game = fresh_night(1), lines = List<Text>()
  while not game.is_over() {
    if lines.last() != advice(game) { lines.push(advice(game)) }
    game.step(player(game))
  }

  lines
}

test "the coach talks a player through a good chase" {
  expect lines_heard(straight_to_fish) == [
    "Bracken is stirring in the dunes.",
    "Get inside his gold ring, and drag your wing.",
    "His ears are on you. Keep limping.",
    "Lead him to a fish. Run when he's close, then limp again.",
    "He has smelled the fish.",
    "He settles for the fish. Well acted!",
    "The sky is growing pale.",
  ]
}

test "the coach warns before an egg goes" {
  expect lines_heard(absent)[2..4]
    == ["He's after the eggs! Limp close to draw him off.", "He has taken an egg."]
}

test "when she runs straight away from a fox who's following, she's told each stage of losing him" {
  var game = fresh_night(1)
  while game.visit?.fox.mind.attention.course != :bird { game.step(straight_to_fish(game)) }
  for _ in 0..second { game.step(straight_to_fish(game)) }
  expect fox_in(game).mind.doubts.percent == 0

  var lines: List<Text> = [advice(game)]
  while lines.size < 4 {
    was_in_range = game.bird.place.distance_to(fox_in(game).place) <= 250.0
    game.step(Wish { heading: game.bird.place - fox_in(game).place })
    passes_250 = was_in_range and game.bird.place.distance_to(fox_in(game).place) > 250.0
    if lines.last() != advice(game) {
      lines.push(advice(game))
      expect passes_250 == (lines.size == 2)
    }
  }

  expect lines == [
    "Lead him to a fish. Run when he's close, then limp again.",
    "You're too far ahead. Let him catch up.",
    "His ears are turning away! Limp closer.",
    "Get inside his gold ring, and drag your wing.",
  ]
  expect fox_in(game).mind.doubts.percent == 5
}

// She keeps him to the west for this many seconds, and then leads him east, below the nest.
fn stalling(seconds: Int, game: Night) -> Wish {
  is_time = game.visit is some(it) and it.fox.mind.time > seconds * second
  leading_to(Point(if is_time { 1400.0 } else { 700.0 }, 800.0), game)
}

test "a fox who's said to go home hungry does, even if the nest is on his way" {
  seconds = each(63..70)
  lines = lines_heard(game => stalling(seconds, game))
  expect lines[lines.size - 2..]
    == ["He gives up, and goes home hungry.", "The sky is growing pale."]
}

// What she's told on a night, from the time that a fox is hunting with no fish left.
fn lines_without_fish(dusk: Life, player: fn(Night) -> Wish) -> List<Text> {
  var game = dusk.next_night(), lines = List<Text>()
  while game.seconds_to_hold() is none { game.step(round_the_hazards(game)) }
  while not game.is_over() {
    if not lines.has(advice(game)) { lines.push(advice(game)) }
    game.step(player(game))
  }

  lines
}

test "with no fish left, the coach says to hold him off" {
  expect lines_without_fish(mean_tide(), round_the_hazards) == [
    "No fish left. Limp inside his gold ring to hold him off.",
    "His ears are on you. Keep limping.",
    "No fish left. Hold him off until he gives up.",
    "His ears are turning away! Limp closer.",
    "He gives up, and goes home hungry.",
    "The sky is growing pale.",
  ]
}

test "however she plays once the fish are gone, she's never told to lead him to one" {
  (summer, nights_done) = each((2, 2), (3, 1), (4, 3), (5, 3))
  dusk = Life { ..dusk_of(summer, each(Pick.all)), nights_done }
  lines = lines_without_fish(dusk, round_the_hazards)
    + lines_without_fish(dusk, fickle)
    + lines_without_fish(dusk, absent)
  expect lines.all(line => not line.replace("No fish left.", "").contains("fish"))
}

const seen_through = "He's seen through you. Get ahead of him, and try again."

// Each line that she's told as she limps 100 from him, with the ticks for which it shows.
fn spells(take game: Night, ticks: Int) -> List<(Text, Int)> {
  var found = List<(Text, Int)>()
  for _ in 0..ticks {
    if found.last()?.0 != advice(game) { found.push((advice(game), 0)) }
    found[found.size - 1].1 += 1
    game.step(limping_by(100.0, game))
  }

  found
}

test "after a flight at 100, she's told for five seconds that he has seen through her" {
  var game = far_chase(4)
  take_off(edit game)
  expect spells(game, 6 * second)[0] == (seen_through, 5 * second)
}

test "a fox with no sign of the nest sees through her fifth flight, and keeps to his round" {
  var dusk = Life {}
  dusk.memories[0] = Memory { tricks: List.filled(10, Point(100.0, 250.0)) }
  var game = dusk.next_night(), at_takeoffs = List<(Int, Text)>()
  while game.visit is none { game.step(Wish {}) }
  expect fox_in(game).name == :bracken and fox_in(game).mind.doubts.percent == 40
  while at_takeoffs.size < 5 {
    game.step(Wish { flies: true })
    if game.bird.pose == :taking_off {
      at_takeoffs.push((fox_in(game).mind.doubts.percent, advice(game)))
    }
  }

  usual = "Get inside his gold ring, and drag your wing."
  expect at_takeoffs == [(55, usual), (70, usual), (85, usual), (100, usual), (100, seen_through)]
  for _ in 0..3 * second {
    game.step(Wish {})
    expect advice(game) == seen_through and fox_in(game).mind.attention.ears is :round(_)
  }
}

test "the feathers come first after a bolt" {
  var game = far_chase(4)
  be_caught(edit game)
  expect spells(game, 6 * second)[..2]
    == [("He got a mouthful of feathers! You're too shaken to act.", 336), (seen_through, 264)]
}

test "a pounce that he has begun comes first too" {
  var game = far_chase(4)
  while fox_in(game).gait != :crouching(30) { game.step(Wish { drags_wing: true }) }
  take_off(edit game)
  expect spells(game, 6 * second)[..2]
    == [("He's pouncing! Run aside, or fly.", 65), (seen_through, 535)]
}

test "an egg that he takes in the five seconds is told of at once" {
  var game = chased_by_sorrel(4, Point(1120.0, 640.0), Point(100.0, 0.0))
  take_off(edit game)
  expect spells(game, 5 * second).map(it => it.0) == [seen_through, "He has taken an egg."]
}

test "she isn't told so after the flight that brings him to 100, or once he has smelled a fish" {
  var game = if each(true, false) { far_chase(3) } else { fish_smelled() }
  take_off(edit game)
  expect spells(game, 5 * second).all(it => it.0 != seen_through)
}
