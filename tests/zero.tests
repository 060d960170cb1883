// Measuring the sensor's zero.

import monoshunt {
  Amplitude, Angle, Band, Bridge, Currents, Driver, Problem, Reading, Sensor, Settings,
}
import ../fixtures { pump_sensor, pump_timing }
import ./preempted { Event, Preempted }
import ./rig { Rig, Setup, all_three }

// The board's zero is 20 codes above the driver's.
const drifted = Setup { true_zero: 2068 }

// The currents that `begin` holds, and what they look like with that drift.
const true_reading = all_three(2_000_000, -500_000, -1_500_000)
const drifted_reading = all_three(2_200_000, -500_000, -1_700_000)

// Their second code, which stays in the converter through a period that samples the zero.
const stale_code: u16 = 2218

// Starts a drifted rig, and measures its zero while it runs, with each step checked.
fn start_and_measure_zero(edit rig: Rig, amplitude: Amplitude = 10_000) {
  rig.begin()
  for _ in 0..3 { expect rig.cycle(amplitude) == drifted_reading }
  before = rig.loaded_settings()
  expect rig.cycle(amplitude, measure_zero: true) == drifted_reading
  expect rig.loaded_settings() == Settings { ..before, triggers: [990, none] }
  expect rig.cycle(amplitude) == drifted_reading
  expect rig.driver.zero_code() == 2048
  expect rig.cycle(amplitude) == :unmeasured
  expect rig.driver.zero_code() == 2068
}

test "one period measures the zero, and later readings go by it" {
  amplitude = each(u16(10_000), 50_000)
  var rig = Rig(drifted)
  start_and_measure_zero(edit rig, amplitude)
  for _ in 0..5 { expect rig.cycle(amplitude) == true_reading }
}

test "a clipped or missing code leaves the zero as it was, and isn't a fault" {
  (code, zero): (u16?, u16) = each((0, 2048), (4095, 2048), (none, 2048), (1, 1), (4094, 4094))
  var rig = Rig(drifted)
  rig.begin()
  for asks in [true, false] { expect rig.cycle(measure_zero: asks) == drifted_reading }
  expect rig.next_reading([code, stale_code]) == :unmeasured
  expect rig.driver.zero_code() == zero
  expect rig.driver.state == :running
}

// A request goes with its voltage.

test "the first voltage may ask for the zero, whose sample never trips the limit" {
  var rig = Rig(Setup { true_zero: 3500 })
  rig.begin(measure_zero: true)
  expect rig.cycle() == :unmeasured
  expect rig.driver.zero_code() == 3500
  for _ in 0..3 { expect rig.cycle() == true_reading }
}

test "a first voltage that asks gets its zero, wherever a period ends in the call" {
  var rig = Rig(Setup { true_zero: 3500 })
  rig.start()
  var bridge = Preempted { board: rig.board, event: :period_ends, operations_left: each(0..5) }
  with Bridge = edit bridge { rig.driver.set_voltage(10_000, 5461, measure_zero: true) }
  rig.board = bridge.board
  for _ in 0..2 { expect rig.cycle() == :unmeasured }
  expect rig.driver.zero_code() == 3500
  expect rig.cycle() == all_three(0, 0, 0)
}

test "a period with no new voltage measures the zero again" {
  var rig = Rig(drifted)
  rig.begin()
  expect rig.cycle(measure_zero: true) == drifted_reading
  expect rig.next_reading() == drifted_reading
  for code in [u16(2068), 2070] {
    expect rig.next_reading([code, stale_code]) == :unmeasured
    expect rig.driver.zero_code() == code
    rig.set_voltage()
  }

  expect rig.next_reading() is :all_three(_)
}

test "a voltage that's replaced takes its request with it" {
  var rig = Rig(drifted)
  rig.start()
  rig.set_voltage(measure_zero: true)
  rig.begin()
  for _ in 0..3 { expect rig.cycle() == drifted_reading }
}

test "well after the start, a voltage that's replaced takes its request with it too" {
  var rig = Rig()
  rig.begin()
  for _ in 0..5 { _ = rig.cycle() }
  _ = rig.cycle(measure_zero: true)
  expect rig.driver.samples_zero()
  expect rig.set_voltage(angle: 38_229) succeeds
  expect not rig.driver.samples_zero()
  _ = rig.cycle()
  expect rig.next_reading([2198, 2248]) == all_three(-2_000_000, 500_000, 1_500_000)
  expect rig.driver.zero_code() == 2048
}

// Requests that have no room.

test "near full voltage a request samples the currents, and the zero stays" {
  (amplitude, zero) = each((u16(55_000), 2068), (55_200, 2048), (60_000, 2048), (65_535, 2048))
  var rig = Rig(drifted)
  rig.begin()
  for asks in [true, false] {
    expect rig.cycle(amplitude, measure_zero: asks) == drifted_reading
  }

  expect rig.cycle() == if zero == 2068 { :unmeasured } else { drifted_reading }
  expect rig.driver.zero_code() == zero
  expect rig.cycle() == if zero == 2068 { true_reading } else { drifted_reading }
}

test "requests that have no room cost no readings" {
  var rig = Rig(drifted), never_asks = Rig(drifted)
  never_asks.start()
  never_asks.set_voltage(60_000)
  usual = never_asks.loaded_settings()
  expect usual.triggers == [235, 295]

  rig.start()
  rig.set_voltage(60_000, measure_zero: true)
  expect rig.cycle(60_000, measure_zero: true) == :unmeasured
  rig.board.motor.amps = [2.0, -0.5, -1.5]
  for _ in 0..10 {
    expect rig.cycle(60_000, measure_zero: true) == drifted_reading
    expect rig.loaded_settings() == usual and not rig.driver.samples_zero()
    expect rig.driver.zero_code() == 2048
  }

  rig.board.motor.amps = [-10.0, 20.0, -10.0]
  rig.expect_overcurrent()
}

test "at 50 kHz a request has no room at zero voltage, and isn't kept for a voltage that has" {
  var rig = Rig(Setup { ..drifted, timing: pump_timing(400) })
  rig.start()
  rig.set_voltage(0, 0, measure_zero: true)
  expect rig.loaded_settings().triggers == [85, 145] and not rig.driver.samples_zero()

  expect rig.cycle() == :unmeasured
  expect rig.loaded_settings().triggers is [some(_), some(_)] and not rig.driver.samples_zero()
  rig.board.motor.amps = [2.0, -0.5, -1.5]

  expect rig.cycle(measure_zero: true) == drifted_reading
  expect rig.loaded_settings().triggers == [390, none] and rig.driver.samples_zero()

  expect rig.cycle() == drifted_reading
  expect rig.driver.zero_code() == 2048 and not rig.driver.samples_zero()
  expect rig.cycle() == :unmeasured
  expect rig.driver.zero_code() == 2068
}

test "a request with no room and one window open reads a current, and not a zero" {
  var rig = Rig(Setup { band: 200_000 })
  rig.start()
  expected = Currents { a: 1_000_000, b: -500_000, c: -500_000 }
  rig.set_voltage(65_535, 0, expected, measure_zero: true)
  expect rig.loaded_settings().triggers == [457, none] and not rig.driver.samples_zero()
  expect rig.next_reading() == :unmeasured
  expect rig.next_reading([2268, none]) == :only_one(:a, 2_200_000)
  expect rig.driver.zero_code() == 2048
}

test "a caller that keeps asking until the answer is yes gets the zero, for one period's currents" {
  var rig = Rig(drifted), wants_zero = true, readings = List<Reading>()
  rig.begin()
  for step in 0..40 {
    readings.push(rig.cycle(60_000, u16(5461 + step * 200), measure_zero: wants_zero))
    if rig.driver.samples_zero() { wants_zero = false }
  }

  at = try readings.find(:unmeasured)
  expect at > 2 and readings[..at].all(reading => reading == drifted_reading)
  expect readings[at + 1..].all(reading => reading == true_reading)
  expect rig.driver.zero_code() == 2068
}

// Stops, faults and new drivers.

test "a measured zero outlasts a stop or a fault" {
  var rig = Rig(drifted)
  start_and_measure_zero(edit rig)
  rig.end_run(each(Problem.all))
  rig.restart()
  expect rig.driver.zero_code() == 2068
  rig.begin()
  expect rig.driver.zero_code() == 2068
  for _ in 0..3 { expect rig.cycle() == true_reading }
}

test "a stop or a fault drops a request that hasn't been read" {
  var rig = Rig(drifted)
  rig.begin()
  _ = rig.cycle(measure_zero: true)
  if each(true, false) { _ = rig.cycle() }
  rig.end_run(each(Problem.all))
  rig.restart()
  expect rig.driver.zero_code() == 2048
  rig.begin()
  for _ in 0..3 { expect rig.cycle() == drifted_reading }
  expect rig.driver.zero_code() == 2048
}

test "only a running driver says that it samples the zero" {
  var rig = Rig(Setup { ..drifted, timing: pump_timing(400) })
  rig.start()
  expect not rig.driver.samples_zero()
  rig.set_voltage(measure_zero: true)
  expect rig.driver.samples_zero()
  rig.end_run(each(Problem.all))
  expect not rig.driver.samples_zero()
  rig.clear_fault()
  rig.start()
  expect not rig.driver.samples_zero()
}

test "an overcurrent or a period's end that cuts into the reading leaves the zero as it was" {
  (event, operations, problem): (Event, Int, Problem) =
    each((:overcurrent, 3, :overcurrent), (:period_ends, 4, :missed_deadline))
  var rig = Rig(drifted)
  rig.begin(measure_zero: true)
  _ = rig.finish_period()
  var bridge = Preempted { board: rig.board, event, operations_left: each(0..operations) }
  with Bridge = edit bridge { expect rig.driver.read_currents() fails _ }
  expect rig.driver.state == :faulted(problem) and rig.driver.zero_code() == 2048
}

test "a driver that's made with the last one's zero reads truly at another timing" {
  var rig = Rig(drifted)
  start_and_measure_zero(edit rig)
  rig.stop()
  zeroed = Sensor { ..pump_sensor, zero_code: rig.driver.zero_code() }
  rig.driver = Driver(pump_timing(2000), zeroed, limit_microamps: 12_000_000)
  rig.begin()
  for _ in 0..3 { expect rig.cycle() == true_reading }
  expect rig.loaded_settings().period == 2000 and rig.driver.zero_code() == 2068
}

// The plain version, which looks at the switches to see whether a request has room.

type Voltage { amplitude: Amplitude, angle: Angle, expected: Currents, asks: Bool }

// What it takes a period's samples to be of.
type Sampled = currents | zero

// A period with no voltage repeats the one before.
test "however requests come, no edge moves, and only a settled sample changes the zero" (
  voltages: List<Voltage?>,
) {
  set_time_limit(120s)
  setup = Setup { ..drifted, timing: pump_timing(each(260, 400)), band: each(none, 200_000) }
  var rig = Rig(setup), never_asks = Rig(setup), measured = Rig(Setup { ..setup, true_zero: 2048 })
  rig.begin()
  never_asks.begin()
  measured.begin()

  var zero = 2048, running = Sampled.currents, waiting = Sampled.currents
  for voltage in voltages + [none, none] {
    (offset, exact) = (never_asks.next_reading(), measured.next_reading())
    expect rig.next_reading()
      == if running == :zero { :unmeasured } else if zero == 2048 { offset } else { exact }
    if running == :zero { zero = 2068 }
    expect rig.driver.zero_code() == zero and never_asks.driver.zero_code() == 2048
    expect rig.driver.samples_zero() == (waiting == :zero)

    running = waiting
    Voltage { amplitude, angle, expected, asks } = voltage else continue
    rig.set_voltage(amplitude, angle, expected, asks)
    never_asks.set_voltage(amplitude, angle, expected)
    measured.set_voltage(amplitude, angle, expected)
    switches = rig.next_switches()
    expect switches == never_asks.next_switches()
    expect rig.driver.was_cut() == never_asks.driver.was_cut()

    // Settling and sampling take 40 ticks.
    has_room = switches.last_items(40).all(sides => sides == [:low, :low, :low])
    waiting = if asks and has_room { :zero } else { :currents }
    expect rig.driver.samples_zero() == (waiting == :zero)
  }
}
