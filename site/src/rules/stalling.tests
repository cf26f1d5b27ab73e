// While she stands idle, no hunting fox stays within 30 of one spot for five seconds.
import ./fox { Fox }
import ./night { Night, meeting }
import ./players { leading_to, on_keyboard, seasoned }
import ./plover { Wish }
import ./point { Point }
import ./season { Season, Winter, play_night }
import ./ticks { second }

fn hunter_in(game: Night) -> Fox? {
  hunter = try game.visit?.fox
  if hunter.mind.attention.course == :home { none } else { hunter }
}

// She has the keys for a quarter of a second.
fn press(edit game: Night, wish: Wish) {
  for _ in 0..second / 4 { game.step(on_keyboard(wish)) }
}

// She leads the night's first fox to within 50 of each of these places in turn.
fn led_by_way_of(dusk: Season, goals: [Point]) -> Night {
  var game = dusk.next_night()
  for goal in goals {
    while not (game.visit is some(it) and it.fox.place.distance_to(goal) < 50.0) {
      expect game.finished.is_empty()
      press(edit game, leading_to(goal, game))
    }
  }

  game
}

// She lets go of the keys until he turns for home. In every five seconds of that he has to be at
// two places that are over 60 apart, since no spot is within 30 of both.
fn expect_him_to_keep_going(edit game: Night) {
  var stay = List<Point>()
  while hunter_in(game) is some(hunter) {
    if stay.find_last_where(it => it.distance_to(hunter.place) > 60.0) is some(last_away) {
      stay.remove_range(0, last_away + 1)
    }

    stay.push(hunter.place)
    expect stay.size < 50
    for _ in 0..second / 10 { game.step(Wish {}) }
  }
}

fn expect_him_to_take_an_egg(take game: Night) {
  expect_him_to_keep_going(edit game)
  expect game.visit?.fox.haul == :egg
}

test "Old Ash steps round the boulder where his last whiff ends, and takes an egg" {
  var season = Season {}
  while not season.is_over() { _ = play_night(edit season, _ => Wish {}) }
  season = season.next_summer(:east)
  for _ in 0..3 { _ = play_night(edit season, seasoned) }
  expect_him_to_take_an_egg(led_by_way_of(season, [Point(640.0, 450.0), Point(640.0, 250.0)]))
}

fn at_the_middle_scrape(night: Int) -> Season {
  Season { nights_done: night - 1, winters: [Winter { chicks: 4, pick: :middle }] }
}

test "Bracken goes on from where his last whiff ends, in the open and just out of the scent" {
  goals = [Point(1290.0, 550.0), Point(1210.0, 730.0)]
  expect_him_to_take_an_egg(led_by_way_of(at_the_middle_scrape(1), goals))
}

test "Old Ash gets past the boulder by the shore too" {
  goals = [Point(590.0, 630.0), Point(590.0, 850.0)]
  expect_him_to_take_an_egg(led_by_way_of(at_the_middle_scrape(4), goals))
}

test "a fox who has been pouncing on the spot in a corner moves on once she stops limping" {
  corner = Point(1970.0, 940.0)
  var game = meeting(Season { nights_done: 4 }.next_night(), Point(1880.0, 880.0), corner)
  for _ in 0..100 {
    for _ in 0..second / 10 {
      game.step(Wish { heading: Point(1.0, 0.0), drags_wing: true })
    }

    var left_alone = copy game
    expect_him_to_keep_going(edit left_alone)
  }

  expect game.visit?.fox.place.distance_to(corner) is some(gap) and gap < 80.0
}
