import ./simulator { Board, Hardware, Motor }
import ./tests/preempted { Event, Preempted }
import ./tests/rig { run_to_period_end }

const test_sensor = Sensor { zero_code: 2048, highest_code: 4095, microamps_per_code: 10_000 }
const steady = Currents { a: 3_000_000, b: -7_000_000, c: 4_000_000 }

// The windows are wide, so that high voltages often shut one.
fn test_timing() -> Timing {
  Timing(period: 100, dead_time: 2, settle_time: 13, sample_time: 3)
}

// A driver on a simulated board.
type Rig { driver: Driver, board: Board }

// The motor's currents hardly change from `steady`, so a right reading is exact.
fn Rig.new(timing: Timing = test_timing()) -> Rig {
  hardware = Hardware { timing, sensor: test_sensor, ticks_per_second: 2e6 }
  motor = Motor { henries: 1e9, is_jammed: true, amps: [3.0, -7.0, 4.0] }
  Rig { driver: Driver(timing, test_sensor), board: Board(hardware, motor) }
}

fn Rig.start(edit self) {
  with Bridge = edit @board { @driver.start() }
}

fn Rig.stop(edit self) {
  with Bridge = edit @board { @driver.stop() }
}

fn Rig.finish_period(edit self) -> Bool { run_to_period_end(edit @board) }

// Waits for the next period, and does what its interrupt would.
fn Rig.cycle(edit self, amplitude: Amplitude, angle: Angle) -> Reading {
  _ = @finish_period()
  with Bridge = edit @board {
    reading = @driver.read_currents()
    @driver.set_voltage(amplitude, angle)
    reading
  }
}

fn running_rig() -> Rig {
  var rig = Rig()
  rig.start()
  for _ in 0..3 { _ = rig.cycle(0, 0) }
  rig
}

fn is_true(reading: Reading) -> Bool {
  match reading {
    :all_three(found) => found == steady
    :only_one(wire, microamps) => microamps == steady.of(wire)
    :unmeasured => false
  }
}

test "readings are true however the voltage jumps" (voltages: List<(Amplitude, Angle)>) {
  var rig = running_rig()
  for (amplitude, angle) in voltages + [(0, 0), (0, 0)] {
    expect is_true(rig.cycle(amplitude, angle))
  }

  expect rig.board.spoiled_samples == 0
}

test "readings are true all the way around, with any timing" {
  var rig = Rig(each(Timing(9, 1, 0, 1), Timing(41, 1, 5, 4), Timing(60, 10, 0, 1), test_timing()))
  amplitude = each(u16(0), 30_000, 55_000, 65_535)
  rig.start()
  for step in 0..130 {
    reading = rig.cycle(amplitude, u16.wrap(step * 24_064))
    expect if step < 2 { reading == :unmeasured } else { is_true(reading) }
  }

  expect rig.board.spoiled_samples == 0
}

test "a shut window costs two wires' readings for just its own period" {
  var rig = running_rig()
  expect rig.cycle(65_535, 0) == :all_three(steady)
  expect rig.cycle(65_535, 10_923) == :all_three(steady)
  expect rig.cycle(0, 0) == :only_one(:a, steady.a)
  expect rig.cycle(0, 0) == :only_one(:c, steady.c)
  expect rig.cycle(0, 0) == :all_three(steady)
}

test "a voltage that isn't set again repeats, and is still measured" {
  var rig = running_rig()
  _ = rig.cycle(20_000, 30_000)
  for _ in 0..3 {
    expect rig.finish_period()
    with Bridge = edit rig.board { expect rig.driver.read_currents() == :all_three(steady) }
  }
}

test "the switches deliver the millivolts that were asked for" {
  // Through 4 ohms, 34.641 V between wires is a peak of 5 A.
  timing = Timing(1000, 1, 10, 5)
  hardware = Hardware { timing, sensor: test_sensor, ticks_per_second: 2e7, supply_volts: 100.0 }
  board = Board(hardware, Motor { henries: 0.002, is_jammed: true })
  var rig = Rig { driver: Driver(timing, test_sensor), board }
  amplitude = try rig.driver.amplitude_for(34_641, 100_000)
  rig.start()
  for _ in 0..80 { _ = rig.cycle(amplitude, 21_845) }
  for wire, amps in [-2.5, 5.0, -2.5] { expect (rig.board.motor.amps[wire] - amps).abs() < 0.1 }
}

test "the driver converts millivolts right up to the supply's reach, and refuses more" {
  driver = Driver(Timing(5000, 100, 150, 50), test_sensor)
  expect driver.amplitude_for(0, 100_000) == 0
  expect driver.amplitude_for(49_000, 100_000) == 32_768
  expect driver.amplitude_for(95_000, 100_000) == 63_529
  expect driver.amplitude_for(98_000, 100_000) == 65_535
  expect driver.amplitude_for(98_001, 100_000) is none
  expect driver.amplitude_for(0, 0) is none
}

fn Rig.clear_fault(edit self) {
  with Bridge = edit @board { @driver.clear_fault() }
}

fn Rig.trip(edit self) {
  with Bridge = edit @board { on_overcurrent() }
}

test "an overcurrent turns everything off on the next tick, before the driver runs again" {
  var rig = running_rig()
  for _ in 0..each(0..100) { rig.board.run_tick() }
  rig.trip()
  expect not rig.finish_period()
  expect rig.cycle(0, 0) fails :overcurrent
}

test "a fault stays until it's cleared, and then the driver has to be started" {
  var rig = running_rig()
  rig.trip()
  expect rig.cycle(0, 0) fails :overcurrent
  rig.stop()
  expect rig.start() fails :overcurrent
  expect rig.cycle(0, 0) fails :overcurrent
  rig.clear_fault()
  expect rig.cycle(0, 0) fails :not_started
  expect not rig.finish_period()

  rig.start()
  for _ in 0..2 { expect rig.cycle(0, 0) == :unmeasured }
  expect rig.cycle(0, 0) == :all_three(steady)
}

test "clearing a trip that the driver hasn't seen doesn't bring the switches back" {
  var rig = running_rig()
  rig.trip()
  rig.clear_fault()
  for _ in 0..2 { expect not rig.finish_period() }
}

test "a new driver can't start a board that has tripped" {
  var rig = running_rig()
  rig.trip()
  rig.driver = Driver(test_timing(), test_sensor)
  expect rig.start() fails :overcurrent
}

test "a fault can't be cleared while the current is still too high" {
  var rig = running_rig()
  expect rig.board.run_until_interrupt() == :period_started  // The rig leaves this one pending.
  rig.board.motor.amps = [20.0, -10.0, -10.0]
  expect rig.board.run_until_interrupt() == :overcurrent
  rig.trip()
  expect rig.clear_fault() fails :overcurrent
  expect rig.start() fails :overcurrent
}

// Starts the driver and handles one period, with a preemption if the count runs out.
fn Rig.preempted_cycle(edit self, event: Event, edit operations_left: Int) -> Reading? {
  angle = u16.wrap(Int(@board.periods) * 24_064)  // Each period is in a new sector.
  var bridge = Preempted { board: @board, event, operations_left }, reading: Reading? = none
  with Bridge = edit bridge {
    {
      @driver.start()
      reading = @driver.read_currents()
      @driver.set_voltage(30_000, angle)
    } catch _ {}
  }

  @board = bridge.board
  operations_left = bridge.operations_left
  reading
}

test "the interrupt wins wherever it cuts into the driver, even as that enables the switches" {
  var rig = Rig(), operations_left = each(0..27)
  while operations_left >= 0 {
    _ = rig.finish_period()
    _ = rig.preempted_cycle(:overcurrent, edit operations_left)
  }

  for _ in 0..3 {
    expect not rig.finish_period()
    expect rig.preempted_cycle(:overcurrent, edit operations_left) is none
    expect rig.driver.state == :faulted(:overcurrent)
  }
}

test "wherever the driver runs out of time, it faults before it can report a wrong current" {
  var rig = running_rig(), operations_left = each(0..16)
  for _ in 0..4 {
    _ = rig.finish_period()
    if rig.preempted_cycle(:period_ends, edit operations_left) is some(reading) {
      expect is_true(reading)
    }
  }

  expect rig.driver.state == :faulted(:missed_deadline)
  expect not rig.finish_period()
}

test "a skipped period is a fault, which latches like an overcurrent" {
  var rig = running_rig()
  _ = rig.finish_period()
  expect rig.cycle(0, 0) fails :missed_deadline
  expect not rig.finish_period()
  expect rig.start() fails :missed_deadline
  rig.clear_fault()
  rig.start()
  for _ in 0..2 { expect rig.cycle(0, 0) == :unmeasured }
  expect rig.cycle(0, 0) == :all_three(steady)
}

test "reading twice in one period is a fault" {
  var rig = running_rig()
  with Bridge = edit rig.board { expect rig.driver.read_currents() fails :missed_deadline }
}

test "a second reading that runs into the next period doesn't credit old samples to its wires" {
  var rig = running_rig()
  for angle in [u16(0), 21_845, 43_690] { _ = rig.cycle(30_000, angle) }
  var bridge = Preempted { board: rig.board, event: :period_ends, operations_left: each(1..4) }
  with Bridge = edit bridge { expect rig.driver.read_currents() fails :missed_deadline }
}

test "the period number may wrap around" {
  var rig = Rig()
  rig.board.periods = u32.max_value() - 4
  rig.start()
  for _ in 0..2 { _ = rig.cycle(0, 0) }
  for _ in 0..6 { expect rig.cycle(0, 0) == :all_three(steady) }
}

test "a healthy driver runs through any period number" (number: u32) {
  var rig = Rig()
  rig.board.periods = number -% 4
  rig.start()
  for _ in 0..2 { _ = rig.cycle(0, 0) }
  for _ in 0..4 { expect rig.cycle(0, 0) == :all_three(steady) }
}

type Step =
  | cycle(Amplitude, Angle)
  | run_a_while(Angle)
  | wait(u8)
  | start
  | stop
  | trip
  | clear_fault

test "whatever is called when, readings are true and a trip holds until a clear and a start" (
  steps: List<Step>,
) {
  var rig = running_rig(), is_latched = false, is_started = true
  for step in steps {
    match step {
      :cycle(amplitude, angle) => rig.check_cycle(amplitude, angle)
      :run_a_while(angle) => for i in 0..4 { rig.check_cycle(60_000, angle +% u16(i * 11_000)) }
      :wait(ticks) => for _ in 0..Int(ticks) { rig.board.run_tick() }
      :start => {
        rig.start() catch _ {}
        is_started = not is_latched
      }
      :stop => {
        rig.stop()
        is_started = false
      }
      :trip => {
        rig.trip()
        (is_latched, is_started) = (true, false)
      }
      :clear_fault => {
        rig.clear_fault()
        (is_latched, is_started) = (false, false)
      }
    }

    if not is_started { expect not rig.finish_period() }
  }
}

fn Rig.check_cycle(edit self, amplitude: Amplitude, angle: Angle) {
  reading = @cycle(amplitude, angle) catch _ { return }
  expect reading == :unmeasured or is_true(reading)
}
