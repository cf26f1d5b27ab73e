fn trail_to(lead: Point) -> Trail { Trail { lead, way: Point(-1.0, 0.0) } }

test "he goes on along the line once he's at its end, after two seconds near it, if it's his course" {
  (is_his_course, ticks_near, x) =
    each((true, 238, 1000.0), (true, 239, 920.0), (true, 600, 920.0), (false, 600, 1000.0))
  var trail = trail_to(Point(1000.0, 300.0))
  for _ in 0..ticks_near { trail.follow(Point(1050.0, 300.0), is_his_course) }
  expect trail.lead == Point(1000.0, 300.0)
  trail.follow(Point(1005.0, 300.0), is_his_course)
  expect trail.lead == Point(x, 300.0)
}

test "a trail that ends under a boulder goes on beyond it, once he has come up to that" {
  var trail = trail_to(Point(380.0, 450.0))
  for _ in 0..600 { trail.follow(Point(420.0, 450.0), true) }
  expect trail.lead == Point(380.0, 450.0)
  for _ in 0..600 { trail.follow(Point(410.0, 450.0), true) }
  expect trail.lead == Point(220.0, 450.0)
}
