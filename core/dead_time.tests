test "a correction is one dead time at most, with the narrowest band and the widest" {
  timing = Timing(period: 65_535, dead_time: 13_106, settle_time: 0, sample_time: 1)
  currents = Currents { a: Int.max_value(), b: Int.min_value(), c: -999_999_999 }
  expect ticks_to_add(timing, 1, currents) == [13_106, -13_106, -13_106]
  expect ticks_to_add(timing, 1_000_000_000, currents) == [13_106, -13_106, -13_105]
}
