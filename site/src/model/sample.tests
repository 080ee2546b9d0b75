import ./waiting { last_safe_week, try_every_week }

test "the sample's cow sale has a safe week, and is planned after it" {
  trials = try_every_week(sample_ranch, sample_moves, :one_move(4))
  expect last_safe_week(trials) is some(week) and week < sample_moves[3].week
}
