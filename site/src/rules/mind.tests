import ./doubts { Doubt }
import ./plover { Pose }
import ./senses { Whiff }

const here = Point(500.0, 500.0)

fn new_mind(memory: Memory = Memory {}) -> Mind { Mind(here, [Point(500.0, 900.0)], memory) }

fn bird_at(distance: F64, pose: Pose) -> Senses {
  Senses { bird: Sighting { place: here + Point(distance, 0.0), pose } }
}

fn with_scent(sensed: Senses) -> Senses {
  Senses { ..sensed, whiff: Whiff { from: Point(-1.0, 0.0), strength: 0.75 } }
}

fn Mind.dwell_on(edit self, sensed: Senses, seconds: Int) {
  for _ in 0..seconds * second { @think(here, sensed, false) }
}

fn Mind.causes(self) -> List<Cause> { @doubts.marks.map(mark => mark.cause) }

test "only a limping bird who's near enough tempts him" {
  (sensed, course) = each(
    (bird_at(240.0, :limping), Interest.bird),
    (bird_at(260.0, :limping), Interest.round(0)),
    (bird_at(100.0, :sound), Interest.round(0)),
  )
  var fox = new_mind()
  fox.dwell_on(sensed, 2)
  expect fox.attention.course == course
}

test "he gives up on her, and the reason is marked" {
  (sensed, cause) = each(
    (bird_at(260.0, :limping), Cause.too_far),
    (bird_at(150.0, :sound), Cause.looked_well),
    (Senses {}, Cause.lost_sight),
    (with_scent(bird_at(240.0, :limping)), Cause.prefers_eggs),
  )
  var fox = new_mind()
  fox.dwell_on(bird_at(150.0, :limping), 2)
  var turned_at = 0
  for time in 2 * second + 1..=6 * second {
    if fox.attention.course == :bird { turned_at = time }
    fox.think(here, sensed, false)
  }

  expect fox.attention.course != :bird
  expect fox.doubts.marks == [Doubt { cause, place: here, time: turned_at, percent: 5 }]
  expect fox.doubts.percent == 5
}

test "she has to limp closer to draw him off a strong scent" {
  var fox = new_mind()
  fox.dwell_on(with_scent(bird_at(240.0, :limping)), 2)
  expect fox.attention.course == :nest and fox.beliefs.aim(:nest, here) == Point(420.0, 500.0)
  fox.dwell_on(with_scent(bird_at(120.0, :limping)), 2)
  expect fox.attention.course == :bird
}

test "each flight makes him doubt her, until the same limp no longer works" {
  var fox = new_mind()
  for _ in 0..3 { fox.think(here, bird_at(210.0, :taking_off), false) }
  expect fox.doubts.marks.map(mark => mark.percent) == [15, 30, 45]
  expect fox.beliefs.memory.tricks.size == 3
  fox.dwell_on(bird_at(210.0, :limping), 2)
  expect fox.attention.course == :round(0)
}

test "even a fox who's full of doubt can be drawn on" {
  var fox = new_mind()
  for _ in 0..9 { fox.think(here, bird_at(100.0, :taking_off), false) }
  fox.dwell_on(bird_at(120.0, :sound), 5)
  fox.dwell_on(bird_at(120.0, :limping), 2)
  expect fox.doubts.percent == 100 and fox.attention.course == :bird
}

test "he remembers where he was lured, and knows the spot next time" {
  var first = new_mind()
  first.dwell_on(bird_at(150.0, :limping), 3)
  expect first.causes().is_empty() and first.beliefs.memory.tricks == [Point(650.0, 500.0)]

  var later = new_mind(memory: first.beliefs.memory)
  later.dwell_on(bird_at(-150.0, :limping), 1)
  expect later.causes() == [:old_tricks(1)]
  later.dwell_on(bird_at(170.0, :limping), 3)
  expect later.causes() == [:old_tricks(1), :same_spot] and later.doubts.percent == 14
  expect later.doubts.marks.map(mark => (mark.place, mark.time)) == [(here, 0), (here, second + 1)]
}

test "he knows the spot where she limped, though she had run on by the time he turned" {
  var first = new_mind()
  for _ in 0..second / 2 { first.think(here, bird_at(100.0, :limping), false) }
  first.dwell_on(bird_at(200.0, :sound), 1)
  expect first.beliefs.memory.tricks == [Point(600.0, 500.0)]
}

test "each trick that he remembers is where he saw her limp or take off" (acts: List<(Pose, u8)>) {
  var fox = new_mind(), played = List<Point>()
  for i, (pose, ticks) in acts {
    place = here + Point.at_angle(F64(i)) * 120.0
    if pose is :limping | :taking_off { played.push(place) }
    for _ in 0..=(if pose == :taking_off { 0 } else { ticks }) {
      fox.think(here, Senses { bird: Sighting { place, pose } }, false)
    }
  }

  expect fox.beliefs.memory.tricks.all(trick => played.has(trick))
}

test "catching her at one old spot leaves him watching the others" {
  var fox = new_mind(memory: Memory { tricks: [Point(650.0, 500.0), Point(350.0, 500.0)] })
  fox.dwell_on(bird_at(150.0, :sound), 1)
  expect fox.causes() == [:old_tricks(2)]
  fox.dwell_on(bird_at(150.0, :limping), 1)
  fox.dwell_on(bird_at(-150.0, :limping), 1)
  expect fox.causes() == [:old_tricks(2), :same_spot, :same_spot]
}

test "he heads for the nest unprompted only if he has seen it before" {
  nest = Point(540.0, 500.0)
  var first = new_mind()
  first.dwell_on(Senses {}, 5)
  expect first.attention.course == :round(0)
  first.dwell_on(Senses { nest }, 1)

  var later = new_mind(memory: first.beliefs.memory)
  later.dwell_on(Senses {}, 1)
  expect later.attention.course == :nest and later.beliefs.aim(:nest, here) == nest
}

test "he goes home when his patience runs out" {
  var fox = new_mind()
  fox.dwell_on(bird_at(150.0, :limping), 70)
  expect fox.attention.ears == :bird
  fox.dwell_on(bird_at(150.0, :limping), 1)
  expect fox.attention.course == :home
}

test "an old whiff draws him no harder for being near the real nest" {
  place = each(Point(880.0, 640.0), Point(400.0, 640.0))
  var fox = Mind(place, [Point(500.0, 900.0)], Memory {})
  fox.think(place, with_scent(Senses {}), false)
  limp = Senses { bird: Sighting { place: place + Point(0.0, -240.0), pose: :limping } }
  for _ in 0..3 * second { fox.think(place, limp, false) }
  expect fox.attention.course == :bird
}

fn with_eggs_in_sight(sensed: Senses) -> Senses {
  Senses { ..sensed, nest: here + Point(-70.0, 0.0) }
}

test "only a limp that's right under his nose draws him off eggs in plain sight" {
  (distance, course) = each((200.0, Interest.nest), (85.0, Interest.bird))
  var fox = new_mind()
  fox.dwell_on(with_eggs_in_sight(bird_at(distance, :limping)), 2)
  expect fox.attention.course == course
}

fn whiff_of(strength: F64) -> Senses {
  Senses { whiff: Whiff { from: Point(-1.0, 0.0), strength } }
}

// He knows where the nest is, and has seen this many flights. This is the furthest that she can
// limp and still draw him off what he senses of the eggs.
fn furthest_lure(evidence: Senses, flights: Int) -> Int? {
  var intent = new_mind(memory: Memory { nest: Point(430.0, 500.0) })
  for _ in 0..flights { intent.think(here, bird_at(400.0, :taking_off), false) }
  intent.dwell_on(evidence, 2)
  for distance in reverse 0..300 {
    var fox = copy intent
    fox.dwell_on(Senses { ..evidence, bird: bird_at(F64(distance), :limping).bird }, 2)
    if fox.attention.course == :bird { return distance }
  }

  none
}

test "the better his evidence of the eggs, and the more he doubts, the closer she has to limp" {
  evidence = [Senses {}, whiff_of(0.0), whiff_of(0.4), whiff_of(1.0), with_eggs_in_sight(Senses {})]
  expect evidence.map(it => furthest_lure(it, 0)) == [250, 250, 229, 159, 107]
  expect evidence.map(it => furthest_lure(it, 2)) == [217, 217, 181, 117, none]
  expect evidence.map(it => furthest_lure(it, 7)) == [129, 120, 94, none, none]
}

test "eggs that he has lost sight of keep their hold on him for a while" {
  var fox = new_mind()
  fox.dwell_on(with_eggs_in_sight(Senses {}), 2)
  for _ in 0..second * 5 / 2 { fox.think(here, bird_at(200.0, :limping), false) }
  expect fox.attention.ears == :nest
  for _ in 0..second / 4 { fox.think(here, bird_at(200.0, :limping), false) }
  expect fox.attention.ears == :bird
}

fn tricks_at(xs: [Int]) -> Memory { Memory { tricks: xs.map(x => Point(F64(x), 250.0)) } }

test "after a winter he doubts her for his last three tricks, and watches only those spots" {
  lookout = Point(750.0, 300.0)
  expect Mind(lookout, [here], tricks_at([300, 600]).after_winter()).doubts.percent == 8

  var fox = Mind(lookout, [here], tricks_at([300, 600, 900, 1200, 1500]).after_winter())
  expect fox.doubts.percent == 12
  for (x, percent) in [(600.0, 12), (900.0, 22)] {
    fox.think(lookout, Senses { bird: Sighting { place: Point(x, 250.0), pose: :limping } }, false)
    expect fox.doubts.percent == percent
  }
}

const old_scrape = Point(430.0, 500.0)

test "the old scrape draws him just as a remembered nest does" (acts: List<(Pose, u8, u8)>) {
  var one = new_mind(memory: Memory { nest: old_scrape })
  var other = new_mind(memory: Memory { old_scrape })
  for (pose, distance, ticks) in acts {
    for _ in 0..ticks {
      one.think(here, bird_at(F64(distance) * 1.5, pose), false)
      other.think(here, bird_at(F64(distance) * 1.5, pose), false)
    }

    expect (one.attention, one.pulls.nest) == (other.attention, other.pulls.nest)
    expect one.beliefs.aim(:nest, here) == other.beliefs.aim(:nest, here)
  }
}

test "a fox who's led past the old scrape finds it empty once, and never turns back to it" {
  var fox = new_mind(memory: Memory { old_scrape })
  fox.dwell_on(bird_at(150.0, :limping), 2)
  for _ in 0..5 * second {
    fox.think(here, Senses { hollow: old_scrape }, false)
    expect fox.attention.ears != :nest and fox.attention.course != :nest
  }

  expect fox.causes() == [:empty_scrape, :lost_sight]
}

test "a fox who has smelled the eggs keeps to the smell when he finds the old scrape empty" {
  var fox = new_mind(memory: Memory { old_scrape })
  fox.think(here, with_scent(Senses {}), false)
  fox.dwell_on(Senses { hollow: old_scrape }, 5)
  expect fox.causes() == [:empty_scrape] and fox.beliefs.memory == Memory {}
  expect fox.attention.course == :nest and fox.beliefs.aim(:nest, here) == Point(420.0, 500.0)
}

test "an empty scrape takes his doubt no further than 100" {
  var fox = new_mind(memory: Memory { tricks: [here], old_scrape })
  for _ in 0..6 { fox.think(here, bird_at(400.0, :taking_off), false) }
  fox.think(here, Senses { hollow: old_scrape }, false)
  expect fox.doubts.marks.map(mark => mark.percent)[6..] == [94, 100]
}
