import ./players { absent, play_out, straight_to_fish }
import ./setups { fresh_night }
import ./summers

test "left alone, every fox finds the nest, and takes just one egg" {
  (number, eggs_left) = each((1, 3), (2, 2), (3, 1), (4, 1), (5, 0))
  var game = fresh_night(number)
  play_out(edit game, absent)
  expect game.eggs == eggs_left
  expect game.finished.all(past => past.took_egg())
}

test "every fox can be led to a fish, which is then gone" {
  (number, fish_left) = each((1, 1), (2, 0), (3, 0), (4, 0), (5, 0))
  var game = fresh_night(number)
  play_out(edit game, straight_to_fish)
  expect game.eggs == 4 and game.finished.all(past => past.fox.haul == :fish)
  expect game.fish.size == fish_left
}

test "no more foxes come to an empty nest" {
  var game = fresh_night(5, eggs: 1)
  play_out(edit game, absent)
  expect game.eggs == 0 and game.finished.size == 1
}

test "a fox who watches a flight from the dunes arrives in doubt" {
  var game = fresh_night(2)
  while game.visit is none { game.step(Wish {}) }
  game.step(Wish { flies: true })
  play_out(edit game, absent)
  causes = game.finished.map(past => past.fox.mind.doubts.marks.map(mark => mark.cause))
  expect causes == [[:flight], [:old_tricks(1)]]
}

test "a fox learns nothing from the raids of those who came before him" {
  var game = fresh_night(5)
  for raids in 0..4 {
    while game.finished.size < raids or game.visit is none { game.step(absent(game)) }
    expect game.eggs == 4 - raids
    expect game.visit?.fox.mind.beliefs.memory == Memory {}
  }
}

test "being caught costs her no egg, but he sees her fly" {
  var game = fresh_night(1)
  while game.bird.shaken_left == 0 {
    game.step(Wish { heading: Point(1000.0, 400.0) - game.bird.place, drags_wing: true })
  }

  expect game.eggs == 4
  expect game.visit?.fox.mind.doubts.marks.last()?.cause == :flight
}

test "whatever she does, dawn comes" (moves: List<(i8, i8, Bool, Bool)>, number: u8) {
  var game = fresh_night(1 + number % 5)
  for (x, y, drags_wing, flies) in moves {
    for _ in 0..second {
      game.step(Wish { heading: Point(F64(x), F64(y)), drags_wing, flies })
    }
  }

  var ticks_left = 4 * 80 * second
  while not game.is_over() and ticks_left > 0 {
    game.step(Wish { drags_wing: true })
    ticks_left -= 1
  }

  expect game.is_over()
}

test "she starts beside the nest wherever it is, and that's where an egg is taken" {
  nest = Point(1330.0, 580.0)
  var game = Night(summers.plan(1, 1), nest, none, 4, Name.all.map(_ => Memory {}))
  expect game.bird.place == Point(1376.0, 566.0)
  while game.eggs == 4 { game.step(Wish {}) }
  expect game.visit is some(raid) and raid.fox.place.distance_to(nest) < 38.0
}
