// The plain version: three sine waves, which say how many ticks longer than the mean each pulse is.
fn ideal_ticks(timing: Timing, amplitude: Amplitude, angle: Angle, wire: Wire) -> F64 {
  peak = F64(timing.period - timing.dead_time) * F64(amplitude) / 65_536.0 / F64(3).sqrt()
  peak * (2.0 * pi * (F64(angle) / 65_536.0 - F64(Int(wire)) / 3.0)).cos()
}

// The motor only feels the differences between its wires, so this is the largest error in one.
fn voltage_error(timing: Timing, amplitude: Amplitude, angle: Angle) -> F64 {
  widths = modulate(timing, amplitude, angle)
  sector = widths.sector
  x = F64(widths.longest) - ideal_ticks(timing, amplitude, angle, sector.longest)
  y = F64(widths.middle) - ideal_ticks(timing, amplitude, angle, sector.middle)
  z = F64(widths.shortest) - ideal_ticks(timing, amplitude, angle, sector.shortest)
  max(max((x - y).abs(), (y - z).abs()), (z - x).abs())
}

test "every angle gives the requested voltage to within a tick and a quarter" {
  timing = Timing(each(9, 5000, 65_535), 1, 0, 1)
  amplitude = each(u16(1), 20_000, 65_535)
  for angle in 0..65_536 { expect voltage_error(timing, amplitude, u16(angle)) < 1.25 }
}

test "so does any timing and amplitude" (timing: Timing, amplitude: Amplitude, angle: Angle) {
  expect voltage_error(timing, amplitude, angle) < 1.25
}

test "zero voltage is three equal pulses" (angle: Angle) {
  expect modulate(Timing(5000, 100, 150, 50), 0, angle)
    is Widths { longest: 2450, middle: 2450, shortest: 2450, .. }
}

test "full voltage in the middle of a sector takes the whole span" {
  expect modulate(Timing(5000, 100, 150, 50), 65_535, 16_384)
    == Widths { sector: :bac, longest: 4900, middle: 2450, shortest: 0 }
}

test "a voltage becomes an amplitude, unless it's out of the supply's reach" {
  timing = Timing(5000, 100, 150, 50)
  expect amplitude_for(timing, 0, 100_000) == 0
  expect amplitude_for(timing, 49_000, 100_000) == 32_768
  expect amplitude_for(timing, 98_000, 100_000) == 65_535
  expect amplitude_for(timing, 98_001, 100_000) is none
  expect amplitude_for(timing, 0, 0) is none
  expect amplitude_for(Timing(65_535, 1, 0, 1), 4_294_000_000, 4_294_967_295) == 65_522
}
