import ./attention { Interest }
import ./doubts { Cause }
import ./plover { Plover, Wish }
import ./senses { Sighting, Whiff }

const east = Point(1.0, 0.0)

// She limps east until he crouches, takes a quarter of a second to notice, and then tries `escape`.
fn is_caught(name: Name, escape: Wish) -> Bool {
  var fox = Fox(name, Point(600.0, 580.0), [Point(1200.0, 580.0)], Memory {})
  var bird = Plover { place: Point(760.0, 580.0) }, alarmed_for = 0
  while fox.gait is not :recovering(_) {
    if fox.gait != :walking { alarmed_for += 1 }
    bird.step(
      if alarmed_for > second / 4 { escape } else { Wish { heading: east, drags_wing: true } }
    )
    fox.step(Senses { bird: Sighting { place: bird.place, pose: bird.pose } })
    if fox.snaps_at(bird.place) and not bird.pose.is_airborne() { return true }
  }

  false
}

test "any fox catches a bird who keeps limping, and none catches one who flies or dodges" {
  name = each(Name.all)
  expect is_caught(name, Wish { heading: east, drags_wing: true })
  expect not is_caught(name, Wish { heading: east, flies: true })
  expect not is_caught(name, Wish { heading: Point(0.0, 1.0) })
}

test "she can outrun a short pounce, but not a long one" {
  expect Name.all.filter(name => is_caught(name, Wish { heading: east })) == [:flint, :ash]
}

test "he walks round a boulder that's dead ahead" {
  goal = Point(330.0, 700.0)
  var fox = Fox(:flint, Point(330.0, 250.0), [goal], Memory {})
  for _ in 0..10 * second {
    fox.step(Senses {})
    expect fox.place.distance_to(Point(330.0, 450.0)) > 73.0
  }

  expect fox.place.distance_to(goal) < 10.0
}

test "his ears point at her while his feet still keep to the old line" {
  var fox = Fox(:flint, Point(1000.0, 300.0), [Point(1000.0, 900.0)], Memory {})
  sensed = Senses { bird: Sighting { place: Point(1200.0, 320.0), pose: :limping } }
  while fox.mind.attention.ears != :bird { fox.step(sensed) }
  for _ in 0..71 {
    fox.step(sensed)
    expect fox.place.x.is_near(1000.0, 1e-6) and fox.ear_angle().abs() < 0.2
  }

  for _ in 0..second { fox.step(sensed) }
  expect fox.place.x > 1040.0
}

// Each of these draws him a different way, so his feet show which one they follow.
table Draw | interest: Interest | degrees: F64 {
  round    | :round(0)          | 90.0
  bird     | :bird              | 0.0
  prey     | :bird              | 0.0
  scent    | :nest              | 180.0
  nest     | :nest              | 140.0
  fish     | :fish              | 45.0
  home     | :home              | -90.0
}

fn Draw.angle(self) -> F64 { @degrees.to_radians() }

// She stays in sight, and limps only when she's the draw. As `prey` she's near enough to pounce on.
fn Fox.feel(edit self, draw: Draw) {
  way = Point.at_angle(draw.angle())
  var sensed = Senses {
    bird: Sighting {
      place: @place + east * (if draw == :prey { 70.0 } else { 90.0 }),
      pose: if draw is :bird | :prey { :limping } else { :sound },
    },
  }

  if draw == :scent { sensed.whiff = Whiff { from: way, strength: 0.9 } }
  if draw == :nest { sensed.nest = @place + way * 200.0 }
  if draw == :fish { sensed.fish = @place + way * 200.0 }
  if draw == :home { @haul = :egg }
  @step(sensed)
}

table draws_that_beat(draw: Draw) -> List<Draw> {
  :round          => [:bird, :scent, :nest, :fish, :home]
  :bird or :prey  => [:round, :scent, :nest, :fish, :home]
  :scent or :nest => [:bird, :fish, :home]
  :fish           => [:home]
  :home           => []
}

test "at every change of course, his feet keep to the old one for 0.6 seconds after his ears turn" {
  first = each(Draw.round, Draw.bird, Draw.scent, Draw.nest, Draw.fish)
  next = each(draws_that_beat(first))
  var fox = Fox(:flint, Point(950.0, 500.0), [Point(950.0, 1e6)], Memory {})
  for _ in 0..2 * second { fox.feel(first) }
  expect fox.mind.attention.course == first.interest

  var warned_for = 0
  while warned_for < 72 {
    from = fox.place
    fox.feel(next)
    stride = fox.place - from
    expect turn_between(stride.angle(), first.angle()).abs() < 0.01
      and stride.length() > 45.0 * tick
    if fox.mind.attention.ears == next.interest {
      expect turn_between(fox.ear_angle(), next.angle()).abs() < 0.05
      warned_for += 1
    }
  }

  for _ in 0..second { fox.feel(next) }
  expect turn_between(fox.facing, next.angle()).abs() < 0.01 and fox.speed > 30.0
}

test "at each stop on his round, lap after lap, his ears turn to the next before his feet do" {
  stops = [Point(1200.0, 500.0), Point(1050.0, 750.0), Point(900.0, 500.0)]
  var fox = Fox(:flint, stops[2], stops, Memory {})
  for leg in 1..=5 {
    while fox.mind.attention.ears != :round(leg) { fox.step(Senses {}) }
    for _ in 0..71 {
      fox.step(Senses {})
      expect turn_between(fox.facing, (stops[(leg - 1) % 3] - fox.place).angle()).abs() < 0.01
      expect turn_between(fox.ear_angle(), (stops[leg % 3] - fox.place).angle()).abs() < 0.01
    }
  }
}

// No claim would notice him setting his pace by a constant that held the nest's place.
test "what he senses moves him in the same way, however near he is to the real nest" {
  // From these two places, neither meets a boulder.
  start = Point(850.0, 480.0)
  shift = Point(-70.0, 60.0)
  var one = Fox(:flint, start, [Point(1000.0, 1e6)], Memory {})
  var other = Fox(:flint, start + shift, [Point(1000.0, 1e6) + shift], Memory {})
  for draw in [Draw.round, :bird, :scent, :nest, :fish, :home] {
    for _ in 0..second * 3 / 2 {
      one.feel(draw)
      other.feel(draw)
      expect one.mind.attention == other.mind.attention
      expect (one.place + shift).distance_to(other.place) < 1e-6
    }
  }
}

// He's held at `place` while each draw comes and goes, and last of all she limps within his reach.
fn how_he_moves_at(place: Point) -> List<(Interest, Gait, F64, F64)> {
  var fox = Fox(:flint, place, [place + Point(0.0, 1e6)], Memory {})
  var moves = List<(Interest, Gait, F64, F64)>()
  for draw in [Draw.round, :scent, :round, :bird, :nest, :round, :bird, :prey, :fish, :home] {
    for _ in 0..2 * second {
      fox.feel(draw)
      fox.place = place
      moves.push((fox.mind.attention.course, fox.gait, fox.facing, fox.speed))
    }
  }

  moves
}

test "wherever he stands, the same senses turn him, pace him and make him pounce in the same way" {
  usual = how_he_moves_at(Point(150.0, 250.0))
  expect usual.any(it => it.1 is :leaping(_))
  for x in 40..2000 by 80 {
    for y in 160..=880 by 80 {
      place = Point(F64(x), F64(y))

      // He rightly steps round a boulder that's this near.
      if beach.boulders.any(it => it.center.distance_to(place) < it.radius + 85.0) { continue }
      for i, (course, gait, facing, speed) in how_he_moves_at(place) {
        expect (course, gait) == (usual[i].0, usual[i].1)
        expect facing.is_near(usual[i].2, 1e-6) and speed.is_near(usual[i].3, 1e-6)
      }
    }
  }
}

test "a pounce at the water's edge doesn't carry him out to sea" {
  var fox = Fox(:flint, Point(1000.0, 800.0), [Point(1000.0, 900.0)], Memory {})
  for _ in 0..4 * second {
    fox.step(Senses { bird: Sighting { place: Point(1000.0, 940.0), pose: :limping } })
    expect fox.place.y <= 940.0
  }
}

// She's at the water's edge, and he has just finished this many pounces at her.
fn after_pounces(count: Int, limp: Senses) -> Fox {
  var fox = Fox(:flint, Point(1000.0, 800.0), [Point(1000.0, 900.0)], Memory {})
  for _ in 0..count {
    while fox.gait is not :leaping(_) { fox.step(limp) }
    while fox.gait is :leaping(_) { fox.step(limp) }
  }

  fox
}

test "after a second pounce on one spot, he loses interest just as she stops limping" {
  place = Point(1000.0, 940.0)
  pounces = each(1, 2, 4)
  var fox = after_pounces(pounces, Senses { bird: Sighting { place, pose: :limping } })
  expect fox.mind.attention.ears == :bird and fox.mind.pulls.bird > 0.9
  fox.step(Senses { bird: Sighting { place, pose: :sound } })
  expect (fox.mind.attention.ears == :bird) == (pounces == 1)
  expect fox.mind.attention.course == :bird
}

test "a bird who limped all along is never said to have looked well" {
  var causes = Set<Cause>()
  for lead in 260..480 by 4 {
    var fox = Fox(:flint, Point(600.0, 580.0), [Point(600.0, 200.0)], Memory {})
    for _ in 0..2 * second { fox.feel(:bird) }

    // She limps on and then waits, so he may come back within range just as he gives her up.
    var bird = Plover { place: fox.place + east * F64(lead) }
    for time in 0..5 * second {
      bird.step(Wish { heading: if time < 2 * second { east } else { Point {} }, drags_wing: true })
      fox.step(Senses { bird: Sighting { place: bird.place, pose: bird.pose } })
    }

    for mark in fox.mind.doubts.marks { causes.add(mark.cause) }
  }

  expect causes == Set.of([Cause.too_far])
}
