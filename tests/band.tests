// Making up the dead time, with a band.

import math { tau }
import monoshunt { Amplitude, Angle, Band, Currents, Driver, Problem, Reading, Wire }
import sim
import tasks
import monoshunt/simulator { Motor }
import ../fixtures { pump_sensor, pump_timing }
import ./rig { Rig, Setup, all_three }

const banded = Setup { band: 200_000 }

// The default motor, whose currents follow its voltage, with its rotor held.
const held_rotor = Setup { ..banded, motor: Motor { is_jammed: true } }

// These turn the longest pulse of a low voltage at angle 0 into the shortest.
const opposing = all_three(-3_000_000, 2_900_000, 100_000)

// Starts a banded rig, and runs it until it has just reported those currents for the first time.
fn start_and_report_opposing(edit rig: Rig) {
  rig.start()
  rig.set_voltage(1000, 0)
  expect next_lengths(rig) == [496, 483, 483]
  expect rig.next_reading() == :unmeasured
  rig.board.motor.amps = [-3.0, 2.9, 0.1]
  expect rig.next_reading() == opposing
}

// The lengths of the pulses that the switches will make in the next period, before their pauses.
fn next_lengths(rig: Rig) -> [Int; 3] {
  var lengths = [-Int(pump_timing().dead_time); 3]
  for sides in rig.next_switches() {
    for wire, side in sides { lengths[wire] += Int(side != :low) }
  }

  lengths
}

// Whether the mean currents of the period that's starting are within 0.05 A of these.
fn has_mean_currents(rig: Rig, amps: [F64; 3]) -> Bool {
  var board = copy rig.board, means = [0.0; 3]
  period = rig.loaded_settings().period
  for _ in 0..period {
    board.run_tick()
    for wire in 0..3 { means[wire] += board.motor.amps[wire] / F64(period) }
  }

  [0, 1, 2].all(wire => (means[wire] - amps[wire]).abs() <= 0.05)
}

test "a band has to be from 1 to 1,000,000,000 microamps" {
  (bad, good) = each((0, 1), (1_000_000_001, 1_000_000_000))
  sim.allow_panics(1)
  expect tasks.isolated(() => Driver(pump_timing(), pump_sensor, band_microamps: bad).state) fails _
  expect Band.of(bad) is none
  expect Driver(pump_timing(), pump_sensor, band_microamps: good).state == :stopped
}

// Correcting for the currents that are expected.

test "with the currents expected, even 5 V drives a held rotor as it should" {
  var rig = Rig(held_rotor)
  rig.start()
  amplitude = try rig.driver.amplitude_for(5000, 325_000)
  expected = Currents { a: 720_000, b: -360_000, c: -360_000 }
  for _ in 0..600 {
    _ = rig.cycle(amplitude, 0, expected)
    expect next_lengths(rig) == [516, 463, 463]
  }

  expect has_mean_currents(rig, [0.72, -0.36, -0.36])
}

test "a correction rounds toward zero, is one dead time at most, and needs a band" {
  (expected, lengths) = each(
    (Currents { a: 199_999, b: -9999, c: -190_000 }, [509, 490, 471]),
    (Currents { a: Int.max_value(), b: Int.min_value(), c: 0 }, [510, 470, 490]),
  )
  band: Band? = each(200_000, none)
  var rig = Rig(Setup { band })
  rig.start()
  rig.set_voltage(0, 0, expected)
  expect next_lengths(rig) == if band is none { [490, 490, 490] } else { lengths }

  // Expected currents are never reported, and never trip the limit.
  expect rig.next_reading() == :unmeasured
  expect rig.next_reading() == all_three(0, 0, 0)
}

test "in a span of just four windows, a correction can shut both, and that's no fault" {
  var rig = Rig(Setup { ..banded, timing: pump_timing(260) })
  rig.start()
  for _ in 0..2 { _ = rig.cycle(0, 0) }
  rig.board.motor.amps = [1.0, -0.5, -0.5]
  held = Currents { a: 1_000_000, b: -500_000, c: -500_000 }
  rig.set_voltage(0, 0, held)
  expect next_lengths(rig) == [140, 100, 100]
  _ = rig.next_reading()
  expect rig.next_reading() == :all_three(held)

  for (microamps, length) in [(-1_000_000, 100), (1_000_000, 140)] {
    rig.set_voltage(0, 0, Currents { a: microamps, b: microamps, c: microamps })
    expect next_lengths(rig) == [length; 3]
    expect rig.loaded_settings().triggers is [none, none]
    _ = rig.next_reading()
    expect rig.next_reading() == :unmeasured
  }
}

test "near full voltage a pulse is cut to the span, and the driver says so" {
  var rig = Rig(banded)
  rig.start()
  driving = Currents { a: 2_000_000, b: 0, c: -2_000_000 }
  braking = Currents { a: -2_000_000, b: 0, c: 2_000_000 }
  rig.set_voltage(62_860, 5461, driving)
  expect next_lengths(rig) == [980, 490, 0] and not rig.driver.was_cut()
  rig.set_voltage(63_000, 5461, driving)
  expect next_lengths(rig) == [980, 490, 0] and rig.driver.was_cut()
  _ = rig.next_reading()
  expect rig.driver.was_cut()
  if each(true, false) {
    rig.stop()
    expect not rig.driver.was_cut()
    rig.start()
    expect not rig.driver.was_cut()
  }

  rig.set_voltage(63_000, 5461, braking)
  expect next_lengths(rig) == [941, 490, 39] and not rig.driver.was_cut()
}

test "the simulated motor gets the voltage that was asked for, pauses included" {
  (a, b, c) = each((3, -7, 4), (-3, 7, -4), (3, 4, -7))
  amps = [F64(a), F64(b), F64(c)]
  expected = Currents { a: a * 1_000_000, b: b * 1_000_000, c: c * 1_000_000 }
  amplitude = each(u16(0), 1000, 60_000)
  angle = u16(each(0..16) * 4096)

  // With no resistance, a current changes by just the voltage that its wire has had.
  var rig = Rig(Setup { ..banded, motor: Motor { ohms: 0.0, henries: 1.0, is_jammed: true } })
  rig.start()
  rig.set_voltage(amplitude, angle, expected)
  _ = rig.finish_period()
  rig.board.motor.amps = amps
  _ = rig.finish_period()

  errors = [0, 1, 2].map(wire => {
    ticks = (rig.board.motor.amps[wire] - amps[wire]) / 325.0 * 20e6
    turns = F64(angle) / 65_536.0 - F64(wire) / 3.0
    ticks - 980.0 * F64(amplitude) / 65_536.0 / F64(3).sqrt() * (tau * turns).cos()
  })

  for wire in 0..3 { expect (errors[wire] - errors[(wire + 1) % 3]).abs() <= 1.25 }
}

// Correcting for the currents that were last reported.

test "with a band, 30 V drives twice the current through a held rotor" {
  (band, last_lengths, amps): (Band?, [Int; 3], [F64; 3]) = each(
    (200_000, [550, 430, 430], [4.33, -2.17, -2.17]),
    (none, [530, 450, 450], [2.17, -1.08, -1.08]),
  )
  var rig = Rig(Setup { ..held_rotor, band })
  rig.start()
  amplitude = try rig.driver.amplitude_for(30_000, 325_000)
  for _ in 0..600 { _ = rig.cycle(amplitude, 0) }
  expect next_lengths(rig) == last_lengths
  expect has_mean_currents(rig, amps)
}

test "expected currents count for one voltage, and readings follow the pulses' new ranks" {
  var rig = Rig(banded)
  start_and_report_opposing(edit rig)
  rig.set_voltage(1000, 0)
  expect next_lengths(rig) == [476, 503, 493]
  expect rig.cycle(1000, 0, Currents { a: 1_000_000, b: -500_000, c: -500_000 }) == opposing
  expect next_lengths(rig) == [516, 463, 463]
  for _ in 0..3 {
    expect rig.cycle(1000, 0) == opposing
    expect next_lengths(rig) == [476, 503, 493]
  }
}

test "a period with no new voltage repeats the same pulses, whatever has been reported" {
  var rig = Rig(banded)
  start_and_report_opposing(edit rig)
  expect next_lengths(rig) == [496, 483, 483]
}

test "a stop or a fault forgets the reported currents" {
  var rig = Rig(banded)
  start_and_report_opposing(edit rig)
  if each(true, false) {
    rig.end_run(each(Problem.all))
  } else {
    // No reading gets to notice this trip.
    rig.trip()
    rig.clear_fault()
  }

  rig.restart()
  rig.set_voltage(1000, 0)
  expect next_lengths(rig) == [496, 483, 483]
}

test "a current is forgotten after eight readings without it, which opens the window that it shut" {
  var rig = Rig(banded)
  rig.start()
  for _ in 0..2 { _ = rig.cycle(0, 0) }
  rig.board.motor.amps = [2.0, -1.0, -1.0]
  held = all_three(2_000_000, -1_000_000, -1_000_000)
  for _ in 0..2 {
    expect rig.cycle(65_535, 0) == held
    expect next_lengths(rig) == [934, 45, 45]
  }

  for count in 1..=8 {
    expect rig.cycle(65_535, 0) == :only_one(:a, 2_000_000)
    expect next_lengths(rig) == if count < 8 { [934, 45, 45] } else { [934, 65, 65] }
  }

  expect rig.next_reading() == :only_one(:a, 2_000_000)
  expect rig.next_reading() == held
}

test "readings that were for the zero count toward the eight" {
  var rig = Rig(Setup { ..banded, true_zero: 2068 })
  rig.start()
  rig.set_voltage(1000, 0, measure_zero: true)
  expect rig.cycle(1000, 0) == :unmeasured
  rig.board.motor.amps = [-3.0, 2.9, 0.1]
  expect rig.cycle(1000, 0) == :unmeasured
  expect rig.cycle(1000, 0) == opposing
  expect next_lengths(rig) == [476, 503, 493]

  // The two voltages before these are still to be read.
  for count in -1..=8 {
    expect rig.cycle(1000, 0, measure_zero: true) == if count < 1 { opposing } else { :unmeasured }
    expect next_lengths(rig) == if count < 8 { [476, 503, 493] } else { [496, 483, 483] }
  }
}

test "a new zero doesn't change the currents that a band remembers" {
  var rig = Rig(banded)
  rig.start()
  rig.set_voltage(0, 0)
  expect rig.cycle(0, 0, measure_zero: true) == :unmeasured
  expect rig.next_reading([2058, 2053]) == all_three(100_000, -50_000, -50_000)
  rig.set_voltage(0, 0)
  expect next_lengths(rig) == [500, 485, 485]

  expect rig.next_reading([2068, 2053]) == :unmeasured and rig.driver.zero_code() == 2068
  rig.set_voltage(0, 0)
  expect next_lengths(rig) == [500, 485, 485]
}

test "requests that have no room leave a band the currents that it remembers" {
  var rig = Rig(Setup { ..banded, true_zero: 2068 }), plain = Rig()
  plain.start()
  plain.set_voltage(60_000)
  [a, b, c] = next_lengths(plain)
  rig.begin()
  for _ in 0..12 {
    expect rig.cycle(60_000, measure_zero: true) == all_three(2_200_000, -500_000, -1_700_000)
    expect next_lengths(rig) == [a + 20, b - 20, c - 20]
  }
}

// The plain version of all these rules.

// It looks through the last eight readings.
fn last_reported(readings: [Reading], wire: Wire) -> Int {
  for reading in reverse readings.last_items(8) {
    if reading is :all_three(found) { return found.of(wire) }
    if reading is :only_one(measured, microamps) and measured == wire { return microamps }
  }

  0
}

// One voltage, set in several periods in a row. The true currents are in the sensor's steps.
type Stretch {
  amplitude: Amplitude,
  angle: Angle,
  expected: Currents?,
  a: i8,
  b: i8,
  periods: Periods,
}

type Periods = Int where 1 <= it <= 12

// Compares each period's pulses with the plain rules, and its reading with the true currents.
fn check_stretches(period: Int, stretches: [Stretch]) -> List<Reading> {
  timing = pump_timing(period)
  var rig = Rig(Setup { ..banded, timing }), readings = List<Reading>()
  rig.start()
  for _ in 0..2 { readings.push(rig.cycle(0, 0)) }
  for Stretch { amplitude, angle, expected, a, b, periods } in stretches {
    flowing = Currents { a: Int(a) * 10_000, b: Int(b) * 10_000, c: -(Int(a) + b) * 10_000 }
    var plain = Rig(Setup { timing })
    plain.start()
    plain.set_voltage(amplitude, angle)
    asked = next_lengths(plain)
    for wire in Wire.all {
      rig.board.motor.amps[Int(wire)] = F64(flowing.of(wire)) / 1e6
    }

    for _ in 0..periods {
      reading = rig.cycle(amplitude, angle, expected)
      if reading is :all_three(found) { expect found == flowing }
      if reading is :only_one(wire, microamps) { expect microamps == flowing.of(wire) }
      readings.push(reading)

      wanted = Wire.all.map(wire => {
        used = expected?.of(wire) else last_reported(readings, wire)

        // A tick is a twentieth of the dead time, so it takes a twentieth of the band.
        asked[Int(wire)] + (used / 10_000).clamp(-20, 20)
      })

      fitted = wanted.map(length => length.clamp(0, period - 20))
      expect next_lengths(rig)[..] == fitted
      expect rig.driver.was_cut() == (fitted != wanted)
    }
  }

  readings
}

test "the pulses follow the rules, and readings are true, however voltages and currents jump" (
  stretches: List<Stretch>,
) {
  set_time_limit(120s)
  _ = check_stretches(each(260, 330), stretches)
}

test "unmeasured readings count toward the eight too" {
  open = Stretch { amplitude: 0, angle: 0, expected: none, a: 100, b: -50, periods: 4 }
  inward = Currents { a: 200_000, b: 200_000, c: 200_000 }
  shut = Stretch { ..open, expected: inward, periods: each(6..=10) }
  readings = check_stretches(260, [open, shut, open])
  expect readings[2..].count(reading => reading == :unmeasured) == shut.periods
}
