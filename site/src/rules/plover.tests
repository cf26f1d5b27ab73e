const start = Point(900.0, 600.0)
const east = Point(1.0, 0.0)

fn after(ticks: Int, wish: Wish) -> Plover {
  var bird = Plover { place: start }
  for _ in 0..ticks { bird.step(wish) }
  bird
}

test "dragging a wing slows her to about a third of her speed" {
  ran = after(second, Wish { heading: east })
  limped = after(second, Wish { heading: east, drags_wing: true })
  expect ran.pose == :sound and ran.velocity.x.is_near(155.0, 0.1)
  expect limped.pose == :limping and limped.velocity.x.is_near(50.0, 0.1)
}

test "she's no faster on a diagonal" {
  expect after(second, Wish { heading: Point(1.0, 1.0) }).velocity.length().is_near(155.0, 0.1)
}

test "she has to land and rest between flights" {
  wish = Wish { heading: east, flies: true }
  expect after(1, wish).pose == :taking_off
  expect after(2, wish).pose == :flying
  expect after(1 + flight_time, wish).pose == :sound
  expect after(1 + flight_time + rest_time, wish).pose == :sound
  expect after(2 + flight_time + rest_time, wish).pose == :taking_off
}

test "after a scare she can't act for two seconds" {
  var bird = Plover { place: start }
  bird.bolt(0.0)
  for _ in 1..flight_time + 2 * second {
    bird.step(Wish { drags_wing: true })
    expect bird.pose != :limping
  }

  bird.step(Wish { drags_wing: true })
  expect bird.pose == :limping
}

test "a flight of her own doesn't make a scare last longer" {
  var bird = Plover { place: start }
  bird.bolt(0.0)
  for time in 0..flight_time + 2 * second {
    expect bird.is_bolting() == (time < flight_time)
    bird.step(Wish { drags_wing: true, flies: time == flight_time + second })
  }

  expect bird.pose == :limping
}

test "she stays on the shingle and never stands in a boulder" (moves: List<(i8, i8, Bool)>) {
  var bird = Plover { place: start }
  for (x, y, flies) in moves {
    for _ in 0..second { bird.step(Wish { heading: Point(F64(x), F64(y)), flies }) }
    expect 30.0 <= bird.place.x <= 1970.0 and 190.0 <= bird.place.y <= 940.0
    expect bird.pose.is_airborne()
      or beach.boulders.all(boulder => boulder.center.distance_to(bird.place) > boulder.radius)
  }
}
