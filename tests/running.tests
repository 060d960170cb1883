// The voltages and readings of a healthy driver.

import monoshunt { Amplitude, Angle, Driver, Sensor, Timing }
import sim
import tasks
import monoshunt/simulator { Motor }
import ../fixtures { pump_sensor, pump_timing }
import ./rig { Rig, Setup, is_true, quick, running_rig, steady }

test "a sensor panics where it's made if its zero is at an end of its range, or its scale is 0" {
  (zero_code, microamps_per_code): (u16, i32) = each((0, 10_000), (4095, 10_000), (2048, 0))
  sim.allow_panics(1)
  expect tasks.isolated(() => Sensor { zero_code, highest_code: 4095, microamps_per_code }) fails _
}

test "a sensor's zero may be one code from an end, and its scale may be the smallest" {
  (zero_code, microamps_per_code): (u16, i32) = each((1, 1), (4094, -1))
  sensor = Sensor { zero_code, highest_code: 4095, microamps_per_code }
  expect Driver(pump_timing(), sensor).zero_code() == zero_code
}

test "the driver converts millivolts right up to the supply's reach, and refuses more" {
  driver = Driver(Timing(5000, 100, 150, 50), pump_sensor)
  expect driver.amplitude_for(0, 100_000) == 0
  expect driver.amplitude_for(49_000, 100_000) == 32_768
  expect driver.amplitude_for(95_000, 100_000) == 63_529
  expect driver.amplitude_for(98_000, 100_000) == 65_535
  expect driver.amplitude_for(98_001, 100_000) is none
  expect driver.amplitude_for(0, 0) is none
}

test "the switches deliver the millivolts that were asked for" {
  // Through 4 ohms, 34.641 V between wires is a peak of 5 A.
  timing = Timing(1000, 1, 10, 5)
  motor = Motor { henries: 0.002, is_jammed: true }
  var rig = Rig(Setup { timing, limit: none, motor, supply_volts: 100.0 })
  amplitude = try rig.driver.amplitude_for(34_641, 100_000)
  rig.start()
  for _ in 0..80 { _ = rig.cycle(amplitude, 21_845) }
  for wire, amps in [-2.5, 5.0, -2.5] { expect (rig.board.motor.amps[wire] - amps).abs() < 0.1 }
}

test "readings are true however the voltage jumps" (voltages: List<(Amplitude, Angle)>) {
  var rig = running_rig(quick)
  for (amplitude, angle) in voltages + [(0, 0), (0, 0)] {
    expect is_true(rig.cycle(amplitude, angle))
  }
}

test "readings are true all the way around, with any timing" {
  timing = each(Timing(9, 1, 0, 1), Timing(41, 1, 5, 4), Timing(60, 10, 0, 1), quick.timing)
  var rig = Rig(Setup { ..quick, timing })
  amplitude = each(u16(0), 30_000, 55_000, 65_535)
  rig.start()
  for step in 0..130 {
    reading = rig.cycle(amplitude, u16.wrap(step * 24_064))
    expect if step < 2 { reading == :unmeasured } else { is_true(reading) }
  }
}

test "a shut window costs two wires' readings for just its own period" {
  var rig = running_rig(quick)
  expect rig.cycle(65_535, 0) == :all_three(steady)
  expect rig.cycle(65_535, 10_923) == :all_three(steady)
  expect rig.cycle(0, 0) == :only_one(:a, steady.a)
  expect rig.cycle(0, 0) == :only_one(:c, steady.c)
  expect rig.cycle(0, 0) == :all_three(steady)
}

test "a voltage that isn't set again repeats, and is still measured" {
  var rig = running_rig(quick)
  _ = rig.cycle(20_000, 30_000)
  for _ in 0..3 {
    expect rig.finish_period()
    expect rig.read_currents() == :all_three(steady)
  }
}

test "the period number may wrap around" {
  var rig = Rig(quick)
  rig.board.periods = u32.max_value() - 4
  rig.start()
  for _ in 0..2 { _ = rig.cycle(0, 0) }
  for _ in 0..6 { expect rig.cycle(0, 0) == :all_three(steady) }
}

test "a healthy driver runs through any period number" (number: u32) {
  var rig = Rig(quick)
  rig.board.periods = number -% 4
  rig.start()
  for _ in 0..2 { _ = rig.cycle(0, 0) }
  for _ in 0..4 { expect rig.cycle(0, 0) == :all_three(steady) }
}
