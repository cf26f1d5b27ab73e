// While she stands idle, no hunting fox stays within 30 of one spot for five seconds.
import math { tau }
import random { Rng }
import ./beach
import ./fox { Fox }
import ./life { Life, Winter }
import ./memory { Memory }
import ./night { Night }
import ./players { leading_to, on_keyboard, play_night, round_the_hazards }
import ./plover { Wish }
import ./point { Point }
import ./senses { plume_edge, plume_length }
import ./setups { meeting }
import ./summers { Pick }
import ./ticks { second }

fn hunter_in(game: Night) -> Fox? {
  hunter = try game.visit?.fox
  if hunter.mind.attention.course == :home { none } else { hunter }
}

// She has the keys for a quarter of a second.
fn press(edit game: Night, wish: Wish) {
  for _ in 0..second / 4 { game.step(on_keyboard(wish)) }
}

// She leads the night's first fox to within 50 of each of these places in turn.
fn led_by_way_of(dusk: Life, goals: [Point]) -> Night {
  var game = dusk.next_night()
  for goal in goals {
    while not (game.visit is some(it) and it.fox.place.distance_to(goal) < 50.0) {
      expect game.finished.is_empty()
      press(edit game, leading_to(goal, game))
    }
  }

  game
}

// She lets go of the keys until he turns for home. In every five seconds of that he has to be at
// two places that are over 60 apart, since no spot is within 30 of both.
fn expect_him_to_keep_going(edit game: Night) {
  var stay = List<Point>()
  while hunter_in(game) is some(hunter) {
    if stay.find_last_where(it => it.distance_to(hunter.place) > 60.0) is some(last_away) {
      stay.remove_range(0, last_away + 1)
    }

    stay.push(hunter.place)
    expect stay.size < 50
    for _ in 0..second / 10 { game.step(Wish {}) }
  }
}

fn expect_him_to_take_an_egg(take game: Night) {
  expect_him_to_keep_going(edit game)
  expect game.visit?.fox.haul == :egg
}

test "Old Ash steps round the boulder where his last whiff ends, and takes an egg" {
  var life = Life {}
  while not life.is_summer_over() { _ = play_night(edit life, _ => Wish {}) }
  life = life.next_summer(:east)
  for _ in 0..3 { _ = play_night(edit life, round_the_hazards) }
  expect_him_to_take_an_egg(led_by_way_of(life, [Point(640.0, 450.0), Point(640.0, 250.0)]))
}

fn at_the_middle_scrape(night: Int) -> Life {
  Life { nights_done: night - 1, winters: [Winter { chicks: 4, pick: :middle }] }
}

test "Bracken goes on from where his last whiff ends, in the open and just out of the scent" {
  goals = [Point(1290.0, 550.0), Point(1210.0, 730.0)]
  expect_him_to_take_an_egg(led_by_way_of(at_the_middle_scrape(1), goals))
}

test "Old Ash gets past the boulder by the shore too" {
  goals = [Point(590.0, 630.0), Point(590.0, 850.0)]
  expect_him_to_take_an_egg(led_by_way_of(at_the_middle_scrape(4), goals))
}

test "a fox who has been pouncing on the spot in a corner moves on once she stops limping" {
  corner = Point(1970.0, 940.0)
  var game = meeting(Life { nights_done: 4 }.next_night(), Point(1880.0, 880.0), corner)
  var was_in_the_corner = false
  for _ in 0..100 {
    for _ in 0..second / 10 {
      game.step(Wish { heading: Point(1.0, 0.0), drags_wing: true })
    }

    if game.visit?.fox.place == corner { was_in_the_corner = true }
    var left_alone = copy game
    expect_him_to_keep_going(edit left_alone)
  }

  expect was_in_the_corner
}

test "a fox who's led just past where his last whiff ends doesn't linger on his way back and forth" {
  dusk = Life { nights_done: 4, winters: List.filled(2, Winter { chicks: 4, pick: :middle }) }
  var game = meeting(dusk.next_night(), Point(1288.0, 930.0), Point(1428.0, 890.0))
  for i in 0..8 {
    press(edit game, Wish { heading: Point(1.0, 0.0), drags_wing: i < 6 })
  }

  expect_him_to_take_an_egg(game)
}

fn any_dusk(edit rng: Rng) -> Life {
  winters = List.filled_by(rng.below(5), _ => Winter { chicks: 4, pick: Pick.all[rng.below(3)] })
  Life { nights_done: rng.below(5), winters }
}

fn around(edit rng: Rng, center: Point, radius: F64) -> Point {
  place = center + Point.at_angle(rng.float() * tau) * (rng.float() * radius)
  beach.on_shingle(beach.clear_of_boulders(place, 20.0))
}

// Half of these are at the scent's very edge, where a fox who's led out of it has his last whiff.
fn in_the_scent(edit rng: Rng, game: Night) -> Point {
  across = (rng.float() * 4.0 - 2.0).clamp(-0.999, 0.999) * plume_edge.acos()
  game.nest + Point.at_angle(game.wind.angle() + across) * (rng.float() * plume_length)
}

test "wherever he had his last whiff, and wherever she then leaves him, he goes on to the eggs" {
  set_time_limit(5m)
  var rng = random.new(each(0..4)), tried = 0
  while tried < 500 {
    dusk = any_dusk(edit rng).next_night()
    whiff = in_the_scent(edit rng, dusk)
    if beach.on_shingle(beach.clear_of_boulders(whiff, 20.0)) != whiff { continue }
    var game = meeting(dusk, whiff, dusk.bird.place)
    game.step(Wish {})
    game = meeting(game, around(edit rng, whiff, 300.0), dusk.bird.place)
    expect_him_to_keep_going(edit game)
    expect game.visit?.fox.haul is not none
    tried += 1
  }
}

// These are the places where a fox can come to a stop: boulders, edges, corners and the scent.
fn awkward_place(edit rng: Rng, game: Night) -> Point {
  match rng.below(4) {
    0 => around(edit rng, beach.boulders[rng.below(beach.boulders.size)].center, 110.0)
    1 => around(edit rng, Point(1000.0, 565.0), 2500.0)
    2 => around(edit rng, Point(F64(rng.below(2) * 2000), F64(190 + rng.below(2) * 750)), 60.0)
    else => around(edit rng, in_the_scent(edit rng, game), 60.0)
  }
}

test "however she has limped, run and flown, he keeps going from whenever she lets go" {
  set_time_limit(5m)
  var rng = random.new(each(0..4))
  for _ in 0..40 {
    var dusk = any_dusk(edit rng)
    memories = [Memory {}, Memory { nest: dusk.nest() }, Memory { old_scrape: dusk.hollow() }]
    dusk.memories = List.filled(4, memories[rng.below(3)])
    post = awkward_place(edit rng, dusk.next_night())
    var game = meeting(dusk.next_night(), around(edit rng, post, 220.0), post)
    for _ in 0..24 {
      heading = if rng.chance(0.2) {
        Point.at_angle(rng.float() * tau)
      } else {
        (post - game.bird.place) / 20.0
      }

      press(edit game, Wish { heading, drags_wing: rng.chance(0.9), flies: rng.chance(0.03) })
      var left_alone = copy game
      expect_him_to_keep_going(edit left_alone)
    }
  }
}
