fn trail_to(lead: Point) -> Trail { Trail { lead, way: Point(-1.0, 0.0) } }

test "he goes on along the line after half a second at its end, but only if he wants the eggs" {
  (wants_eggs, ticks, x) = each((true, 59, 1000.0), (true, 60, 920.0), (false, 600, 1000.0))
  var trail = trail_to(Point(1000.0, 300.0))
  for _ in 0..ticks { trail.follow(Point(1005.0, 300.0), wants_eggs) }
  expect trail.lead == Point(x, 300.0)
}

test "a trail that ends under a boulder goes on beyond it, once he has come up to that" {
  var trail = trail_to(Point(380.0, 450.0))
  for _ in 0..600 { trail.follow(Point(420.0, 450.0), true) }
  expect trail.lead == Point(380.0, 450.0)
  for _ in 0..600 { trail.follow(Point(410.0, 450.0), true) }
  expect trail.lead == Point(220.0, 450.0)
}
