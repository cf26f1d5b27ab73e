// What a flight costs her with a fox whose doubt is already 100.
import ./doubts { Cause }
import ./memory { Memory }
import ./mind { Mind }
import ./night { Night }
import ./players { limping_by }
import ./plover { Wish }
import ./point { Point }
import ./senses { Senses, Sighting, Whiff }
import ./setups { be_caught, chased_by_sorrel, far_chase, fish_smelled, fox_in, take_off }
import ./ticks { second }

const nest = Point(1000.0, 640.0)

// The causes of his latest doubts, each with the doubt that it left him.
fn last_doubts(game: Night, count: Int) -> List<(Cause, Int)> {
  marks = fox_in(game).mind.doubts.marks
  marks[marks.size - count..].map(mark => (mark.cause, mark.percent))
}

fn limp_for(edit game: Night, gap: F64, ticks: Int) {
  for _ in 0..ticks { game.step(limping_by(gap, game)) }
}

// From the tick of a takeoff, she does all she can to tempt him, to no avail until `ticks` are up.
fn expect_seen_through(edit game: Night, gap: F64, ticks: Int) {
  var limps = 0
  for _ in 0..ticks {
    hunter = fox_in(game)
    expect hunter.mind.sees_through_her() and hunter.mind.pulls.bird == 0.0
    expect hunter.mind.attention.ears == :nest and hunter.gait is :walking | :recovering(_)
    if game.bird.pose == :limping and game.bird.place.distance_to(hunter.place) < gap + 10.0 {
      limps += 1
    }

    limp_for(edit game, gap, 1)
  }

  expect limps > second / 2
}

test "for five seconds from a flight at 100, no limp tempts him or makes him crouch" {
  var game = far_chase(4)
  expect fox_in(game).mind.doubts.percent == 100 and not fox_in(game).mind.sees_through_her()
  take_off(edit game)
  expect_seen_through(edit game, each(100.0, 60.0), 5 * second)
  expect not fox_in(game).mind.sees_through_her()
}

test "after his ears' warning he makes straight for the nest, at his usual pace" {
  var game = far_chase(4)
  take_off(edit game)
  for _ in 0..72 {
    expect fox_in(game).mind.attention.course == :bird
    limp_for(edit game, 100.0, 1)
  }

  expect fox_in(game).mind.attention.course == :nest
  limp_for(edit game, 100.0, second * 3 / 2)
  from = fox_in(game).place
  limp_for(edit game, 100.0, 2 * second)
  expect fox_in(game).place.distance_to(from + (nest - from).with_length(2.0 * 52.0 * 1.15)) < 0.1
}

test "within two seconds of the five he's following her again, and still at 100" {
  var game = far_chase(4)
  take_off(edit game)
  limp_for(edit game, 100.0, 7 * second)
  mind = fox_in(game).mind
  expect mind.attention.course == :bird and mind.doubts.percent == 100
}

test "the flight that brings him to 100 doesn't count, but the next one does" {
  var game = far_chase(3)
  expect fox_in(game).mind.doubts.percent == 85
  take_off(edit game)
  expect fox_in(game).mind.doubts.percent == 100

  var warmed = 0
  for _ in 0..5 * second {
    before = fox_in(game).mind.pulls.bird
    expect not fox_in(game).mind.sees_through_her()
    limp_for(edit game, 100.0, 1)
    if fox_in(game).mind.pulls.bird > before { warmed += 1 }
  }

  expect warmed > 0 and fox_in(game).mind.attention.course == :bird
  take_off(edit game)
  expect_seen_through(edit game, 100.0, 5 * second)
  expect not fox_in(game).mind.sees_through_her()
}

test "a second flight, three seconds after the first, has him seeing through her until eight" {
  var game = far_chase(4)
  take_off(edit game)
  limp_for(edit game, 100.0, 3 * second - 1)
  take_off(edit game)
  expect_seen_through(edit game, 100.0, 5 * second)
  expect not fox_in(game).mind.sees_through_her()
  expect last_doubts(game, 3) == [(:flight, 100), (:saw_through, 100), (:flight, 100)]
}

test "if his ears have already left her when she flies, the reason is still that he saw through her" {
  var game = far_chase(4)
  while fox_in(game).mind.attention.ears == :bird { game.step(Wish { heading: Point(-1.0, 0.0) }) }
  take_off(edit game)
  limp_for(edit game, 100.0, second)
  expect last_doubts(game, 2) == [(:flight, 100), (:saw_through, 100)]
}

test "a fox who wasn't following her has no reason to give, and one who follows again has his usual ones" {
  var game = far_chase(4)
  while fox_in(game).mind.attention.course == :bird {
    game.step(Wish { heading: Point(-1.0, 0.0) })
  }

  take_off(edit game)
  limp_for(edit game, 100.0, 7 * second)
  while fox_in(game).mind.attention.course == :bird {
    game.step(Wish { heading: Point(-1.0, 0.0) })
  }

  expect last_doubts(game, 3) == [(:too_far, 100), (:flight, 100), (:too_far, 100)]
}

// These are the ways from the nest that are clear of its scent, where she can't hold him at 100.
test "120 from the nest, a flight costs an egg however she limps" (moves: List<(i8, i8)>) {
  way = Point.at_angle(each(-120.0, -60.0, 0.0, 60.0, 120.0).to_radians())
  var game = chased_by_sorrel(4, nest + way * 120.0, way * 100.0)
  take_off(edit game)
  for time in 1..5 * second {
    (x, y) = moves.get(time / 30) else (0, 0)
    game.step(Wish { heading: Point(F64(x), F64(y)), drags_wing: true })
  }

  expect game.eggs == 3 and fox_in(game).haul == :egg
}

test "a bolt counts as a flight" {
  var game = far_chase(4)
  be_caught(edit game)
  while fox_in(game).gait is :leaping(_) { limp_for(edit game, 100.0, 1) }
  since_bolt = 336 - game.bird.shaken_left
  expect_seen_through(edit game, 100.0, 5 * second - since_bolt)
  expect not fox_in(game).mind.sees_through_her()
}

test "he finishes a pounce that he has begun, and starts no other" {
  ticks_left = each(60, 30, 1)
  var game = far_chase(4)
  while fox_in(game).gait != :crouching(ticks_left) { game.step(Wish { drags_wing: true }) }
  take_off(edit game)
  var leaping = 0, recovering = 0
  while fox_in(game).gait != :walking {
    if fox_in(game).gait is :leaping(_) { leaping += 1 }
    if fox_in(game).gait is :recovering(_) { recovering += 1 }
    limp_for(edit game, 60.0, 1)
  }

  expect (leaping, recovering) == (36, 72)
  expect_seen_through(edit game, 60.0, fox_in(game).mind.seeing_through_left)
}

test "a fox who has smelled a fish still takes it" {
  var game = fish_smelled()
  take_off(edit game)
  expect fox_in(game).mind.pulls.bird > 0.4
  while game.visit is some(current) {
    expect not current.fox.mind.sees_through_her()
    game.step(Wish {})
  }

  expect game.finished[0].fox.haul == :fish
  expect game.finished[0].fox.mind.doubts.marks.last()?.cause == :flight
}

test "a fox who watched twelve flights from the dunes arrives at 40, and can be tempted at once" {
  var game = chased_by_sorrel(4, Point(1950.0, 220.0), Point(-100.0, 0.0)), flights = 0
  below_lookout = Point(1330.0, 260.0)
  while flights < 12 {
    game.step(Wish { heading: below_lookout - game.bird.place, flies: true })
    if game.bird.pose == :taking_off { flights += 1 }
  }

  expect game.finished.is_empty()
  while game.visit?.fox.name != :bracken {
    game.step(Wish { heading: below_lookout - game.bird.place })
  }

  expect fox_in(game).mind.doubts.percent == 40 and not fox_in(game).mind.sees_through_her()
  game.step(Wish { drags_wing: true })
  expect fox_in(game).mind.pulls.bird > 0.0
}

const here = Point(500.0, 500.0)
const flight = Senses { bird: Sighting { place: Point(600.0, 500.0), pose: :taking_off } }
const limp = Senses { bird: Sighting { place: Point(600.0, 500.0), pose: :limping } }

// He's at 100, and following her.
fn sure_mind(memory: Memory) -> Mind {
  var mind = Mind(here, [Point(500.0, 900.0)], memory)
  for _ in 0..7 { mind.think(here, flight, false) }
  for _ in 0..2 * second { mind.think(here, limp, false) }
  expect mind.doubts.percent == 100 and mind.attention.course == :bird
  mind
}

test "he goes by what he knows of the nest, and with no sign of it he goes back to his round" {
  scrape = Point(200.0, 300.0)
  whiff = Whiff { from: Point(-1.0, 0.0), strength: 0.1 }
  (memory, sensed, aim) = each(
    (Memory { nest }, Senses { whiff }, nest),
    (Memory { old_scrape: scrape }, Senses { whiff }, Point(420.0, 500.0)),
    (Memory { old_scrape: scrape }, Senses {}, scrape),
    (Memory {}, Senses {}, Point(500.0, 900.0)),
  )
  var mind = sure_mind(memory)
  mind.think(here, Senses { ..sensed, bird: flight.bird }, false)
  for _ in 0..second { mind.think(here, limp, false) }
  expect mind.sees_through_her() and mind.beliefs.aim(mind.attention.course, here) == aim
  expect mind.doubts.marks.last()?.cause == :saw_through
}

test "a fish, a mouthful or the end of his 70 seconds ends it, and no flight starts it again" {
  (fish, is_fed, seconds) =
    each<(Point?, Bool, Int)>((here, false, 3), (none, true, 3), (none, false, 70))
  var mind = sure_mind(Memory { nest })
  while mind.time < seconds * second { mind.think(here, flight, false) }
  expect mind.sees_through_her()
  for sensed in [limp, flight, limp] {
    mind.think(here, Senses { ..sensed, fish }, is_fed)
    expect not mind.sees_through_her() and mind.attention.ears is :fish | :home
  }
}

test "a flight doesn't count if an empty scrape brings him to 100 at that very moment" {
  var mind = Mind(here, [Point(500.0, 900.0)], Memory { old_scrape: here })
  for _ in 0..6 { mind.think(here, flight, false) }
  mind.think(here, Senses { ..flight, hollow: here }, false)
  expect mind.doubts.marks.map(mark => mark.percent)[5..] == [90, 100, 100]
  expect not mind.sees_through_her()
}
