import ../fixtures { pump_timing }

fn usual_timing() -> Timing {
  Timing(period: 5000, dead_time: 100, settle_time: 150, sample_time: 50)
}

test "at zero voltage the three wires switch a window apart" {
  expect plan(usual_timing(), 0, 0).settings.legs == [
    Leg { low_off: 925, high_on: 1025, high_off: 3375, low_on: 3475 },
    Leg { low_off: 1225, high_on: 1325, high_off: 3675, low_on: 3775 },
    Leg { low_off: 1525, high_on: 1625, high_off: 3975, low_on: 4075 },
  ]
}

test "at full voltage one high switch stays off, and the other's pause ends with the period" {
  settings = plan(usual_timing(), 65_535, 16_384).settings
  expect settings.leg(:b) == Leg { low_off: 0, high_on: 100, high_off: 4900, low_on: 5000 }
  expect settings.leg(:c) == Leg { low_off: 2450, high_on: 2450, high_off: 2450, low_on: 2550 }
}

test "counting ticks finds each pulse as long as it was before the shift" (
  amplitude: u16,
  angle: u16,
) {
  timing = Timing(200, 4, 6, 2)
  asked = modulate(timing, amplitude, angle)
  settings = plan(timing, amplitude, angle).settings
  sector = asked.sector
  for (wire, width) in [
    (sector.longest, asked.longest),
    (sector.middle, asked.middle),
    (sector.shortest, asked.shortest),
  ] {
    var high = 0, low = 0
    for tick in 0..200 {
      high += Int(settings.leg(wire).is_high_on(tick))
      low += Int(settings.leg(wire).is_low_on(tick))
    }

    expect high == max(width - 4, 0)
    expect low == 200 - width - 4
  }
}

test "the samples are on either side of the middle wire's rise" {
  expect plan(usual_timing(), 0, 0).settings.triggers == [1175, 1475]
}

test "at full voltage, where two sectors meet, only one window is long enough" {
  timing = Timing(period: 5000, dead_time: 100, settle_time: 250, sample_time: 50)
  expect plan(timing, 65_535, 0).settings.triggers is [some(_), none]
  expect plan(timing, 65_535, 10_923).settings.triggers is [none, some(_)]
  expect plan(timing, 65_535, 5461).settings.triggers is [some(_), some(_)]
}

test "a window of a sixteenth of the span is open at every angle, even at full voltage" {
  timing = Timing(period: 4900, dead_time: 100, settle_time: 150, sample_time: 50)
  amplitude = each(u16(0), 30_000, 65_535)
  for angle in 0..65_536 {
    expect plan(timing, amplitude, u16(angle)).settings.triggers is [some(_), some(_)]
  }
}

// The middle pulse is at its shortest or longest at full voltage, where two sectors meet.
test "a window of a sixteenth is open in a span of any length" {
  set_time_limit(120s)
  for span in 32..65_535 {
    timing = Timing(period: span + 1, dead_time: 1, settle_time: span / 16 - 2, sample_time: 1)
    for angle in [u16(0), 32_768] {
      expect plan(timing, 65_535, angle).settings.triggers is [some(_), some(_)]
    }
  }
}

test "corrections can shut either window, or both" {
  timing = pump_timing()
  expect plan(timing, 65_535, each(u16(0), 32_768)).settings.triggers is [some(_), some(_)]
  expect plan(timing, 65_535, 0, [20, -20, -20]).settings.triggers is [some(_), none]
  expect plan(timing, 65_535, 32_768, [-20, 20, 20]).settings.triggers is [none, some(_)]
  expect plan(pump_timing(260), 0, 0, [1, 1, 1]).settings.triggers is [none, none]
}

test "the zero is sampled as the period ends, and no edge moves for it" {
  usual = plan(pump_timing(), each(u16(0), 10_000, 50_000), 5461, each(none, [20, -20, -20]))
  expect usual.with_zero_if_room(pump_timing()).settings
    == Settings { ..usual.settings, triggers: [990, none] }
}

test "the zero is sampled only if the last switch to move has a whole settling time" {
  timing = pump_timing()
  fits = plan(timing, 55_000, 5461, [0, 0, 0])
  expect fits.settings.leg(:a).low_on == 960
  expect fits.with_zero_if_room(timing).settings.triggers == [990, none]

  too_late = plan(timing, 55_000, 5461, [1, 0, 0])
  expect too_late.settings.leg(:a).low_on == 961
  expect too_late.with_zero_if_room(timing) == too_late
}

test "a shorter pulse that's shifted to end last can leave the zero no room" {
  (period, amplitude, angle, last): (Int, u16, u16, Wire) =
    each((1000, 61_000, 10_922, :b), (260, 0, 0, :c))
  timing = pump_timing(period)
  usual = plan(timing, amplitude, angle)
  expect Wire.all.filter(wire => usual.settings.leg(wire).low_on > period - 40) == [last]
  expect usual.with_zero_if_room(timing) == usual
}

test "the zero has room at every angle up to 55,000, or 52,000 with any corrections" {
  set_time_limit(120s)
  timing = pump_timing()
  (amplitude, added): (u16, Corrections?) = if each(true, false) {
    (each(u16(0), 30_000, 55_000), none)
  } else {
    (52_000, [each(-20, 20), each(-20, 20), each(-20, 20)])
  }

  for angle in 0..65_536 {
    expect plan(timing, amplitude, u16(angle), added).with_zero_if_room(timing).settings.triggers
      == [990, none]
  }
}
