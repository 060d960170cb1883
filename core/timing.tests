test "a window holds the pause, the ringing and the sample" {
  timing = Timing(period: 5000, dead_time: 100, settle_time: 150, sample_time: 50)
  expect timing.span() == 4900
  expect timing.window() == 300
}

test "a timing that can't work is refused, with the reason" {
  expect Timing(5000, 100, -1, 50) fails :negative_time
  expect Timing(5000, 0, 150, 50) fails :no_dead_time
  expect Timing(5000, 100, 150, 0) fails :no_sample_time
  expect Timing(65_536, 100, 150, 50) fails :period_too_long
  expect Timing(1299, 100, 150, 50) fails :period_too_short
  expect Timing(5000, Int.max_value(), Int.max_value(), 50) fails :period_too_short
}

test "the shortest and longest periods are accepted" {
  expect Timing(9, 1, 0, 1) succeeds
  expect Timing(1300, 100, 150, 50) succeeds
  expect Timing(65_535, 100, 150, 50) succeeds
}
