// The driver's own limit on the currents.

import monoshunt { Bridge, Currents, Driver, Reading, Sensor }
import sim
import tasks
import monoshunt/simulator { Motor }
import ../fixtures { pump_sensor, pump_timing }
import ./preempted { Preempted }
import ./rig { Rig, Setup, all_three, running_rig }

// At zero voltage the sensor never carries wire b's current, so the board can't notice this one.
const hidden_amps = [-11.5, 23.0, -11.5]

// This driver's limit is beyond the converter's range, which ends at 20.47 A.
const high_limit = Setup { limit: 25_000_000, trip_amps: 40.0 }

// Once this driver has measured its zero, it clips at 5.95 A one way.
const lopsided = Setup { limit: 8_000_000, true_zero: 3500, trip_amps: 40.0 }

fn largest_current(reading: Reading) -> Int {
  match reading {
    :all_three(found) => max(found.a.abs(), max(found.b.abs(), found.c.abs()))
    :only_one(_, microamps) => microamps.abs()
    :unmeasured => 0
  }
}

test "a limit has to be positive" {
  limit = each(0, -1, Int.min_value())
  sim.allow_panics(1)
  expect tasks.isolated(() => Driver(pump_timing(), pump_sensor, limit).state) fails _
  expect Driver(pump_timing(), pump_sensor, limit_microamps: 1).state == :stopped
}

test "exactly the limit is allowed, and no more" {
  var rig = running_rig()
  rig.board.motor.amps = [-6.0, 12.0, -6.0]
  for _ in 0..3 {
    expect rig.cycle(0, 0) == all_three(-6_000_000, 12_000_000, -6_000_000)
  }

  rig.board.motor.amps = [6.0, -12.01, 6.01]
  rig.expect_overcurrent()
}

test "a current that the sensor never carries trips the limit, and latches like any overcurrent" {
  var rig = running_rig()
  rig.board.motor.amps = hidden_amps
  rig.expect_overcurrent()
  if each(false, true) {
    rig.driver = Rig().driver
    expect rig.start() fails :overcurrent
  }

  expect rig.clear_fault() fails :overcurrent
  rig.board.motor.amps = [0.0; 3]
  rig.board.run_tick()
  rig.clear_fault()
  rig.start()
  for _ in 0..2 { expect rig.cycle(0, 0) == :unmeasured }
  expect rig.cycle(0, 0) == all_three(0, 0, 0)
}

test "a driver with no limit ignores the currents' size" {
  var rig = running_rig(Setup { limit: none })
  rig.board.motor.amps = hidden_amps
  for _ in 0..3 {
    expect rig.cycle(0, 0) == all_three(-11_500_000, 23_000_000, -11_500_000)
  }

  // The board would give an overcurrent first, if it had noticed one.
  expect rig.board.run_until_interrupt() == :period_started
}

test "starting into a pump that's still turning trips before any reading is over 12 A" {
  var rig = Rig(Setup { motor: Motor { speed: 628.0 } })
  rig.start()
  for _ in 0..400 {
    while rig.board.run_until_interrupt() == :overcurrent { rig.trip() }
    reading = rig.read_currents() catch _ { break }
    expect largest_current(reading) <= 12_000_000
    rig.set_voltage(0, 0)
  }

  expect rig.driver.state == :faulted(:overcurrent)
}

test "the limit goes by the measured zero" {
  drifted = Setup { true_zero: 2068 }
  var never_asks = Rig(drifted), asks = Rig(drifted)
  never_asks.begin([11.9, -5.0, -6.9])
  never_asks.expect_overcurrent()

  asks.begin([11.9, -5.0, -6.9], measure_zero: true)
  expect asks.cycle() == :unmeasured
  for _ in 0..3 {
    expect asks.cycle() == all_three(11_900_000, -5_000_000, -6_900_000)
  }

  // The old zero would take this for 11.9 A.
  asks.board.motor.amps = [5.0, 7.1, -12.1]
  asks.expect_overcurrent()
}

test "readings and the limit go by the measured zero of an amplifier that inverts" {
  sensor = Sensor { ..pump_sensor, microamps_per_code: -10_000 }
  var rig = Rig(Setup { sensor, true_zero: 2068 })
  rig.begin(measure_zero: true)
  expect rig.cycle() == :unmeasured and rig.driver.zero_code() == 2068
  expect rig.next_reading([1868, 1918]) == all_three(2_000_000, -500_000, -1_500_000)
  expect rig.next_reading([868, 1468]) == all_three(12_000_000, -6_000_000, -6_000_000)
  expect rig.next_reading([867, 1468]) fails :overcurrent
}

// Samples that clip the converter.

test "a clipped sample trips the limit, whether that's inside the converter's range or beyond it" {
  limit = each(15_000_000, 21_000_000, Int.max_value())
  var rig = running_rig(Setup { limit, trip_amps: 100.0 })
  rig.board.motor.amps = [25.0, -12.5, -12.5]
  rig.expect_overcurrent()
}

test "a current that clips the converter is an overcurrent, though the limit is beyond its range" {
  var rig = Rig(high_limit)
  rig.begin(each([30.0, -15.0, -15.0], [-30.0, 15.0, 15.0], [20.47, -10.0, -10.47]))
  rig.expect_overcurrent()
}

test "a current that's one code short of clipping is reported" {
  var rig = Rig(high_limit)
  rig.begin([20.46, -10.23, -10.23])
  for _ in 0..3 {
    expect rig.cycle() == all_three(20_460_000, -10_230_000, -10_230_000)
  }
}

test "with no limit, a clipped sample is only left out" {
  var rig = Rig(Setup { ..high_limit, limit: none })
  rig.begin([30.0, -15.0, -15.0])
  for _ in 0..3 { expect rig.cycle() == :only_one(:c, -15_000_000) }
}

test "a current that clips is an overcurrent when a measured zero has moved the range" {
  var rig = Rig(lopsided)
  rig.begin(each([11.0, -5.5, -5.5], [6.0, -3.0, -3.0]), measure_zero: true)
  expect rig.cycle() == :unmeasured and rig.driver.zero_code() == 3500
  rig.expect_overcurrent()
}

test "currents inside the range that a measured zero leaves are reported" {
  (amps, reading) = each(
    ([5.94, -2.97, -2.97], all_three(5_940_000, -2_970_000, -2_970_000)),
    ([-7.0, 3.5, 3.5], all_three(-7_000_000, 3_500_000, 3_500_000)),
  )
  var rig = Rig(lopsided)
  rig.begin(amps, measure_zero: true)
  expect rig.cycle() == :unmeasured and rig.driver.zero_code() == 3500
  for _ in 0..3 { expect rig.cycle() == reading }
}

// Samples that the limit passes over.

test "missing samples are no fault, and the limit goes by the one that's left" {
  var rig = Rig()
  rig.begin()
  expect rig.next_reading([none, 2198]) == :only_one(:c, -1_500_000)
  expect rig.next_reading([2248, none]) == :only_one(:a, 2_000_000)
  expect rig.next_reading([none, none]) == :unmeasured
  expect rig.next_reading([none, 3249]) fails :overcurrent
}

test "a clipped sample of the zero is no overcurrent" {
  var rig = Rig(lopsided)
  rig.begin(measure_zero: true)
  expect rig.next_reading([4095, none]) == :unmeasured
  expect rig.driver.state == :running and rig.driver.zero_code() == 2048
}

test "a call in the wrong period is a missed period, however large its currents" {
  var rig = running_rig()
  rig.board.motor.amps = each(hidden_amps, [30.0, -15.0, -15.0])
  _ = rig.finish_period()
  var bridge = Preempted { board: rig.board, event: :period_ends, operations_left: each(0..4) }
  with Bridge = edit bridge { expect rig.driver.read_currents() fails :missed_deadline }
  with Bridge = edit bridge.board { expect not Bridge.is_tripped() }
}

test "samples that are taken while the switches are off don't trip the limit" {
  var rig = running_rig(Setup { trip_amps: 100.0 })
  rig.board.motor.amps = each(hidden_amps, [30.0, -15.0, -15.0])
  rig.stop()
  rig.start()
  for _ in 0..2 { expect rig.cycle(0, 0) == :unmeasured }
  rig.expect_overcurrent()
}
