test "he turns 0.6 seconds after his ears do" {
  var attention = Attention()
  for _ in 0..72 {
    attention.attend(:bird)
    expect attention.ears == :bird and attention.course == :round(0)
  }

  attention.attend(:bird)
  expect attention.course == :bird and attention.turn_progress() is none
}

test "a passing thought moves his ears and not his feet" {
  var attention = Attention()
  for _ in 0..100 { attention.attend(:bird) }
  for _ in 0..=36 { attention.attend(:nest) }
  expect attention.turn_progress() == 0.5
  attention.attend(:bird)
  for _ in 0..60 { attention.attend(:nest) }
  expect attention.ears == :nest and attention.course == :bird
}
