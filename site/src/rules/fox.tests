import ./plover { Plover, Wish }
import ./senses { Sighting }

const east = Point(1.0, 0.0)

// She limps east until he crouches, takes a quarter of a second to notice, and then tries `escape`.
fn is_caught(name: Name, escape: Wish) -> Bool {
  var fox = Fox(name, Point(600.0, 580.0), [Point(1200.0, 580.0)], Memory {})
  var bird = Plover { place: Point(760.0, 580.0) }, alarmed_for = 0
  while fox.gait is not :recovering(_) {
    if fox.gait != :walking { alarmed_for += 1 }
    bird.step(
      if alarmed_for > second / 4 { escape } else { Wish { heading: east, drags_wing: true } }
    )
    fox.step(Senses { bird: Sighting { place: bird.place, pose: bird.pose } })
    if fox.snaps_at(bird.place) and not bird.pose.is_airborne() { return true }
  }

  false
}

test "any fox catches a bird who keeps limping, and none catches one who flies or dodges" {
  name = each(Name.all)
  expect is_caught(name, Wish { heading: east, drags_wing: true })
  expect not is_caught(name, Wish { heading: east, flies: true })
  expect not is_caught(name, Wish { heading: Point(0.0, 1.0) })
}

test "she can outrun a short pounce, but not a long one" {
  expect Name.all.filter(name => is_caught(name, Wish { heading: east })) == [:flint, :ash]
}

test "he walks round a boulder that's dead ahead" {
  goal = Point(330.0, 700.0)
  var fox = Fox(:flint, Point(330.0, 250.0), [goal], Memory {})
  for _ in 0..10 * second {
    fox.step(Senses {})
    expect fox.place.distance_to(Point(330.0, 450.0)) > 73.0
  }

  expect fox.place.distance_to(goal) < 10.0
}

test "his ears point at her while his feet still keep to the old line" {
  var fox = Fox(:flint, Point(1000.0, 300.0), [Point(1000.0, 900.0)], Memory {})
  sensed = Senses { bird: Sighting { place: Point(1200.0, 320.0), pose: :limping } }
  while fox.mind.attention.ears != :bird { fox.step(sensed) }
  for _ in 0..71 {
    fox.step(sensed)
    expect fox.place.x.is_near(1000.0, 1e-6) and fox.ear_angle().abs() < 0.2
  }

  for _ in 0..second { fox.step(sensed) }
  expect fox.place.x > 1040.0
}

test "a pounce at the water's edge doesn't carry him out to sea" {
  var fox = Fox(:flint, Point(1000.0, 800.0), [Point(1000.0, 900.0)], Memory {})
  for _ in 0..4 * second {
    fox.step(Senses { bird: Sighting { place: Point(1000.0, 940.0), pose: :limping } })
    expect fox.place.y <= 940.0
  }
}
