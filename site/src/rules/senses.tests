const scene = Scene {
  bird: Point(430.0, 450.0),
  pose: :limping,
  nest: Point(1000.0, 600.0),
  wind: Point(1.0, 0.0),
  fish: [Point(100.0, 900.0)],
}

test "a boulder hides her until she flies" {
  behind = Point(230.0, 450.0)
  expect sense(behind, scene).bird is none
  expect sense(behind, Scene { ..scene, pose: :flying }).bird?.pose == :flying
  expect sense(Point(430.0, 250.0), scene).bird == Sighting { place: scene.bird, pose: :limping }
}

test "the eggs can be smelled only from downwind, and more strongly from near" {
  expect sense(Point(1130.0, 600.0), scene).whiff
    == Whiff { from: Point(-1.0, 0.0), strength: 0.75 }
  expect sense(Point(1390.0, 600.0), scene).whiff?.strength == 0.25
  for place in [Point(900.0, 600.0), Point(1100.0, 500.0), Point(1530.0, 600.0)] {
    expect sense(place, scene).whiff is none
  }
}

test "the scent fills a wedge of 26 degrees to each side of any wind, and leads up to the nest" {
  bearing = F64(each(0, 70, 180, 235)).to_radians()
  breezy = Scene { ..scene, wind: Point.at_angle(bearing) }
  for degrees in -180..180 {
    way = Point.at_angle(bearing + F64(degrees).to_radians())
    for distance in [100.0, 519.0, 521.0] {
      whiff = sense(scene.nest + way * distance, breezy).whiff
      expect (whiff is not none) == (degrees.abs() < 26 and distance < 520.0)
      if whiff is some(found) { expect (found.from + way).length() < 1e-9 }
    }
  }
}

test "the nest and a fish are noticed only from close by" {
  expect sense(Point(920.0, 600.0), scene).nest == scene.nest
  expect sense(Point(910.0, 600.0), scene).nest is none
  expect sense(Point(175.0, 900.0), scene).fish == Point(100.0, 900.0)
  expect sense(Point(185.0, 900.0), scene).fish is none
}

test "a whiff's strength is always from 0 to 1" (x: u16, y: u16, degrees: u16) {
  wind = Point.at_angle(F64(degrees).to_radians())
  whiff = whiff_at(Point(F64(x % 2000), F64(y % 1000)), Point(1000.0, 640.0), wind) else return
  expect 0.0 <= whiff.strength <= 1.0
}

test "last summer's scrape is seen from as near as a nest is, and has no scent" {
  hollow = Point(770.0, 440.0)
  moved = Scene { ..scene, hollow }
  expect sense(Point(855.0, 440.0), moved).hollow == hollow
  expect sense(Point(855.0, 440.0), moved).whiff is none
  expect sense(Point(856.0, 440.0), moved).hollow is none

  // There's a boulder at (770, 390).
  expect sense(Point(740.0, 365.0), moved).hollow is none
}
