import math { tau }
import sim
import tasks
import ./simulator { Board, Hardware, Motor, Side }
import ./tests/preempted { Event, Preempted }
import ./tests/rig { run_to_period_end }

const test_sensor = Sensor { zero_code: 2048, highest_code: 4095, microamps_per_code: 10_000 }
const steady = Currents { a: 3_000_000, b: -7_000_000, c: 4_000_000 }

// The windows are wide, so that high voltages often shut one.
fn test_timing() -> Timing {
  Timing(period: 100, dead_time: 2, settle_time: 13, sample_time: 3)
}

// A driver on a simulated board.
type Rig { driver: Driver, board: Board }

// The motor's currents hardly change from `steady`, so a right reading is exact.
fn Rig.new(timing: Timing = test_timing()) -> Rig {
  hardware = Hardware { timing, sensor: test_sensor, ticks_per_second: 2e6 }
  motor = Motor { henries: 1e9, is_jammed: true, amps: [3.0, -7.0, 4.0] }
  Rig { driver: Driver(timing, test_sensor), board: Board(hardware, motor) }
}

fn Rig.start(edit self) {
  with Bridge = edit @board { @driver.start() }
}

fn Rig.stop(edit self) {
  with Bridge = edit @board { @driver.stop() }
}

fn Rig.finish_period(edit self) -> Bool { run_to_period_end(edit @board) }

// Waits for the next period, and does what its interrupt would.
fn Rig.cycle(edit self, amplitude: Amplitude, angle: Angle) -> Reading {
  _ = @finish_period()
  with Bridge = edit @board {
    reading = @driver.read_currents()
    @driver.set_voltage(amplitude, angle)
    reading
  }
}

fn running_rig() -> Rig {
  var rig = Rig()
  rig.start()
  for _ in 0..3 { _ = rig.cycle(0, 0) }
  rig
}

fn is_true(reading: Reading) -> Bool {
  match reading {
    :all_three(found) => found == steady
    :only_one(wire, microamps) => microamps == steady.of(wire)
    :unmeasured => false
  }
}

test "nothing moves until the driver is started and given a voltage" {
  var rig = Rig()
  expect rig.cycle(1000, 0) fails :not_started
  rig.start()
  expect not rig.finish_period()
  _ = rig.cycle(1000, 0)
  expect not rig.finish_period()
  expect rig.finish_period()
}

test "the first currents arrive two periods after the first voltage" {
  var rig = Rig()
  rig.start()
  expect rig.cycle(0, 0) == :unmeasured
  expect rig.cycle(0, 0) == :unmeasured
  expect rig.cycle(0, 0) == :all_three(steady)
}

test "readings are true however the voltage jumps" (voltages: List<(Amplitude, Angle)>) {
  var rig = running_rig()
  for (amplitude, angle) in voltages + [(0, 0), (0, 0)] {
    expect is_true(rig.cycle(amplitude, angle))
  }

  expect rig.board.spoiled_samples == 0
}

test "readings are true all the way around, with any timing" {
  var rig = Rig(each(Timing(9, 1, 0, 1), Timing(41, 1, 5, 4), Timing(60, 10, 0, 1), test_timing()))
  amplitude = each(u16(0), 30_000, 55_000, 65_535)
  rig.start()
  for step in 0..130 {
    reading = rig.cycle(amplitude, u16.wrap(step * 24_064))
    expect if step < 2 { reading == :unmeasured } else { is_true(reading) }
  }

  expect rig.board.spoiled_samples == 0
}

test "a shut window costs two wires' readings for just its own period" {
  var rig = running_rig()
  expect rig.cycle(65_535, 0) == :all_three(steady)
  expect rig.cycle(65_535, 10_923) == :all_three(steady)
  expect rig.cycle(0, 0) == :only_one(:a, steady.a)
  expect rig.cycle(0, 0) == :only_one(:c, steady.c)
  expect rig.cycle(0, 0) == :all_three(steady)
}

test "a voltage that isn't set again repeats, and is still measured" {
  var rig = running_rig()
  _ = rig.cycle(20_000, 30_000)
  for _ in 0..3 {
    expect rig.finish_period()
    with Bridge = edit rig.board { expect rig.driver.read_currents() == :all_three(steady) }
  }
}

test "stopping turns everything off, and a restart reports nothing from before it" {
  var rig = running_rig()
  rig.stop()
  expect not rig.finish_period()
  rig.start()
  expect rig.cycle(0, 0) == :unmeasured
  expect rig.cycle(0, 0) == :unmeasured
  expect rig.cycle(0, 0) == :all_three(steady)
}

test "the switches deliver the millivolts that were asked for" {
  // Through 4 ohms, 34.641 V between wires is a peak of 5 A.
  timing = Timing(1000, 1, 10, 5)
  hardware = Hardware { timing, sensor: test_sensor, ticks_per_second: 2e7, supply_volts: 100.0 }
  board = Board(hardware, Motor { henries: 0.002, is_jammed: true })
  var rig = Rig { driver: Driver(timing, test_sensor), board }
  amplitude = try rig.driver.amplitude_for(34_641, 100_000)
  rig.start()
  for _ in 0..80 { _ = rig.cycle(amplitude, 21_845) }
  for wire, amps in [-2.5, 5.0, -2.5] { expect (rig.board.motor.amps[wire] - amps).abs() < 0.1 }
}

test "the driver converts millivolts right up to the supply's reach, and refuses more" {
  driver = Driver(Timing(5000, 100, 150, 50), test_sensor)
  expect driver.amplitude_for(0, 100_000) == 0
  expect driver.amplitude_for(49_000, 100_000) == 32_768
  expect driver.amplitude_for(95_000, 100_000) == 63_529
  expect driver.amplitude_for(98_000, 100_000) == 65_535
  expect driver.amplitude_for(98_001, 100_000) is none
  expect driver.amplitude_for(0, 0) is none
}

fn Rig.clear_fault(edit self) {
  with Bridge = edit @board { @driver.clear_fault() }
}

fn Rig.trip(edit self) {
  with Bridge = edit @board { on_overcurrent() }
}

test "an overcurrent turns everything off on the next tick, before the driver runs again" {
  var rig = running_rig()
  for _ in 0..each(0..100) { rig.board.run_tick() }
  rig.trip()
  expect not rig.finish_period()
  expect rig.cycle(0, 0) fails :overcurrent
}

test "a fault stays until it's cleared, and then the driver has to be started" {
  var rig = running_rig()
  rig.trip()
  expect rig.cycle(0, 0) fails :overcurrent
  rig.stop()
  expect rig.start() fails :overcurrent
  expect rig.cycle(0, 0) fails :overcurrent
  rig.clear_fault()
  expect rig.cycle(0, 0) fails :not_started
  expect not rig.finish_period()

  rig.start()
  for _ in 0..2 { expect rig.cycle(0, 0) == :unmeasured }
  expect rig.cycle(0, 0) == :all_three(steady)
}

test "clearing a trip that the driver hasn't seen doesn't bring the switches back" {
  var rig = running_rig()
  rig.trip()
  rig.clear_fault()
  for _ in 0..2 { expect not rig.finish_period() }
}

test "a new driver can't start a board that has tripped" {
  var rig = running_rig()
  rig.trip()
  rig.driver = Driver(test_timing(), test_sensor)
  expect rig.start() fails :overcurrent
}

test "a fault can't be cleared while the current is still too high" {
  var rig = running_rig()
  expect rig.board.run_until_interrupt() == :period_started  // The rig leaves this one pending.
  rig.board.motor.amps = [20.0, -10.0, -10.0]
  expect rig.board.run_until_interrupt() == :overcurrent
  rig.trip()
  expect rig.clear_fault() fails :overcurrent
  expect rig.start() fails :overcurrent
}

// Starts the driver and handles one period, with a preemption if the count runs out.
fn Rig.preempted_cycle(edit self, event: Event, edit operations_left: Int) -> Reading? {
  angle = u16.wrap(Int(@board.periods) * 24_064)  // Each period is in a new sector.
  var bridge = Preempted { board: @board, event, operations_left }, reading: Reading? = none
  with Bridge = edit bridge {
    {
      @driver.start()
      reading = @driver.read_currents()
      @driver.set_voltage(30_000, angle)
    } catch _ {}
  }

  @board = bridge.board
  operations_left = bridge.operations_left
  reading
}

test "the interrupt wins wherever it cuts into the driver, even as that enables the switches" {
  var rig = Rig(), operations_left = each(0..27)
  while operations_left >= 0 {
    _ = rig.finish_period()
    _ = rig.preempted_cycle(:overcurrent, edit operations_left)
  }

  for _ in 0..3 {
    expect not rig.finish_period()
    expect rig.preempted_cycle(:overcurrent, edit operations_left) is none
    expect rig.driver.state == :faulted(:overcurrent)
  }
}

test "wherever the driver runs out of time, it faults before it can report a wrong current" {
  var rig = running_rig(), operations_left = each(0..16)
  for _ in 0..4 {
    _ = rig.finish_period()
    if rig.preempted_cycle(:period_ends, edit operations_left) is some(reading) {
      expect is_true(reading)
    }
  }

  expect rig.driver.state == :faulted(:missed_deadline)
  expect not rig.finish_period()
}

test "a late start measures truly, and doesn't fault" {
  var rig = Rig(), operations_left = each(0..9)
  for _ in 0..5 {
    if rig.preempted_cycle(:period_ends, edit operations_left) is some(reading) {
      expect reading == :unmeasured or is_true(reading)
    }

    was_on = rig.finish_period()
    expect not was_on or rig.driver.state == :running
  }

  expect rig.driver.state == :running
}

test "a skipped period is a fault, which latches like an overcurrent" {
  var rig = running_rig()
  _ = rig.finish_period()
  expect rig.cycle(0, 0) fails :missed_deadline
  expect not rig.finish_period()
  expect rig.start() fails :missed_deadline
  rig.clear_fault()
  rig.start()
  for _ in 0..2 { expect rig.cycle(0, 0) == :unmeasured }
  expect rig.cycle(0, 0) == :all_three(steady)
}

test "reading twice in one period is a fault" {
  var rig = running_rig()
  with Bridge = edit rig.board { expect rig.driver.read_currents() fails :missed_deadline }
}

test "a second reading that runs into the next period doesn't credit old samples to its wires" {
  var rig = running_rig()
  for angle in [u16(0), 21_845, 43_690] { _ = rig.cycle(30_000, angle) }
  var bridge = Preempted { board: rig.board, event: :period_ends, operations_left: each(1..4) }
  with Bridge = edit bridge { expect rig.driver.read_currents() fails :missed_deadline }
}

test "the period number may wrap around" {
  var rig = Rig()
  rig.board.periods = u32.max_value() - 4
  rig.start()
  for _ in 0..2 { _ = rig.cycle(0, 0) }
  for _ in 0..6 { expect rig.cycle(0, 0) == :all_three(steady) }
}

test "a healthy driver runs through any period number" (number: u32) {
  var rig = Rig()
  rig.board.periods = number -% 4
  rig.start()
  for _ in 0..2 { _ = rig.cycle(0, 0) }
  for _ in 0..4 { expect rig.cycle(0, 0) == :all_three(steady) }
}

test "starting a driver that's running doesn't disturb it" {
  var rig = running_rig()
  rig.start()
  expect rig.driver.state == :running
  expect rig.cycle(0, 0) == :all_three(steady)
}

type Step =
  | cycle(Amplitude, Angle)
  | run_a_while(Angle)
  | wait(u8)
  | start
  | stop
  | trip
  | clear_fault

test "whatever is called when, readings are true and a trip holds until a clear and a start" (
  steps: List<Step>,
) {
  var rig = running_rig(), is_latched = false, is_started = true
  for step in steps {
    match step {
      :cycle(amplitude, angle) => rig.check_cycle(amplitude, angle)
      :run_a_while(angle) => for i in 0..4 { rig.check_cycle(60_000, angle +% u16(i * 11_000)) }
      :wait(ticks) => for _ in 0..Int(ticks) { rig.board.run_tick() }
      :start => {
        rig.start() catch _ {}
        is_started = not is_latched
      }
      :stop => {
        rig.stop()
        is_started = false
      }
      :trip => {
        rig.trip()
        (is_latched, is_started) = (true, false)
      }
      :clear_fault => {
        rig.clear_fault()
        (is_latched, is_started) = (false, false)
      }
    }

    if not is_started { expect not rig.finish_period() }
  }
}

fn Rig.check_cycle(edit self, amplitude: Amplitude, angle: Angle) {
  reading = @cycle(amplitude, angle) catch _ { return }
  expect reading == :unmeasured or is_true(reading)
}

// By default, this is README.md's driver and board.
fn pump_rig(motor: Motor, limit: CurrentLimit? = 12_000_000, trip_amps: F64 = 12.0) -> Rig {
  timing = Timing(period: 1000, dead_time: 20, settle_time: 30, sample_time: 10)
  hardware = Hardware { timing, sensor: test_sensor, ticks_per_second: 20e6, trip_amps }
  Rig { driver: Driver(timing, test_sensor, limit), board: Board(hardware, motor) }
}

// Handles interrupts as firmware would, up to and including the next period's.
fn Rig.serve(edit self) -> Reading {
  while @board.run_until_interrupt() == :overcurrent { @trip() }
  with Bridge = edit @board {
    reading = @driver.read_currents()
    @driver.set_voltage(0, 0)
    reading
  }
}

// A jammed motor whose currents stay wherever a test puts them.
const held_motor = Motor { henries: 1e9, is_jammed: true }

const no_current = Reading.all_three(Currents { a: 0, b: 0, c: 0 })

fn Rig.set_voltage(edit self, amplitude: Amplitude, angle: Angle) {
  with Bridge = edit @board { @driver.set_voltage(amplitude, angle) }
}

// Starts as start-up code does, this far into a period whose interrupt is still waiting.
fn rig_started_at(tick: Int) -> Rig {
  var rig = pump_rig(held_motor)
  for _ in 0..1000 + tick { rig.board.run_tick() }
  rig.start()
  rig.set_voltage(0, 0)
  rig
}

test "start-up code may set the first voltage at any tick, with an interrupt waiting" {
  set_time_limit(120s)
  var rig = rig_started_at(each(0..1000))
  expect rig.serve() == :unmeasured
  second = rig.serve()
  expect second == :unmeasured or second == no_current
  for _ in 0..2 { expect rig.serve() == no_current }
}

// Sets a voltage, with a period ending just before one of the call's hardware operations.
fn Rig.set_voltage_across_periods(edit self, operation: Int, amplitude: Amplitude, angle: Angle) {
  var bridge = Preempted { board: @board, event: :period_ends, operations_left: operation }
  with Bridge = edit bridge { @driver.set_voltage(amplitude, angle) }
  expect bridge.operations_left < 0
  @board = bridge.board
}

test "a period may end anywhere in the first set_voltage" {
  var rig = pump_rig(Motor { ..held_motor, amps: [3.0, -7.0, 4.0] })
  rig.board.periods = each(0, u32.max_value())
  rig.start()

  // The second is in another sector than the voltages that follow, so a mix-up would swap wires.
  (amplitude, angle): (Amplitude, Angle) = each((0, 0), (30_000, 30_000))
  rig.set_voltage_across_periods(each(0..5), amplitude, angle)
  for _ in 0..2 { expect rig.serve() == :unmeasured }
  for _ in 0..3 { expect rig.serve() == :all_three(steady) }
}

test "in the period of the first voltage, readings are unmeasured and a voltage replaces it" {
  var rig = Rig()
  rig.start()
  rig.set_voltage(0, 0)
  for _ in 0..each(0..4) {
    with Bridge = edit rig.board { expect rig.driver.read_currents() == :unmeasured }
  }

  rig.set_voltage(65_535, 10_923)
  expect not rig.finish_period()
  with Bridge = edit rig.board { expect rig.driver.read_currents() == :unmeasured }
  expect rig.cycle(0, 0) == :only_one(:c, steady.c)
}

test "after the period of the first voltage, a skipped period is a fault" {
  var rig = rig_started_at(each(0, 500, 998, 999))
  _ = rig.serve()
  _ = rig.board.run_until_interrupt()
  expect rig.serve() fails :missed_deadline
}

test "after the period of the first voltage, a second reading is a fault" {
  var rig = rig_started_at(500)
  for _ in 0..2 { _ = rig.serve() }
  with Bridge = edit rig.board { expect rig.driver.read_currents() fails :missed_deadline }
}

test "only the first set_voltage may run into the next period" {
  var rig = rig_started_at(500)
  _ = rig.serve()
  expect rig.set_voltage_across_periods(each(0..3), 0, 0) fails :missed_deadline
}

test "a waiting interrupt's reading may run into the next period, but its voltage is then late" {
  var rig = rig_started_at(500)
  var bridge = Preempted { board: rig.board, event: :period_ends, operations_left: each(1..3) }
  with Bridge = edit bridge {
    expect rig.driver.read_currents() == :unmeasured
    expect rig.driver.set_voltage(0, 0) fails :missed_deadline
  }
}

test "in the period of the first voltage, both calls notice the latch" {
  var rig = rig_started_at(each(0, 500, 998, 999))
  rig.trip()
  if each(true, false) {
    expect rig.board.run_until_interrupt() == :period_started
    with Bridge = edit rig.board { expect rig.driver.read_currents() fails :overcurrent }
  } else {
    expect rig.set_voltage(0, 0) fails :overcurrent
  }

  for _ in 0..3 { expect not rig.finish_period() }
}

test "two periods that end during the first set_voltage are a missed period" {
  var rig = Rig()
  rig.start()
  var bridge = Preempted { board: rig.board, event: :two_periods_end, operations_left: each(1..5) }
  with Bridge = edit bridge { expect rig.driver.set_voltage(0, 0) fails :missed_deadline }
  for _ in 0..2 { expect not run_to_period_end(edit bridge.board) }
}

// README.md's driver and board, with a band. It has been started.
fn banded_rig(motor: Motor = held_motor, band: Band? = 200_000, period: Int = 1000) -> Rig {
  timing = Timing(period, dead_time: 20, settle_time: 30, sample_time: 10)
  var rig = Rig {
    driver: Driver(timing, test_sensor, limit_microamps: 12_000_000, band_microamps: band),
    board: Board(Hardware { timing, sensor: test_sensor, ticks_per_second: 20e6 }, motor),
  }

  rig.start()
  rig
}

// Waits for the next period, and reads the one that has ended.
fn Rig.next_reading(edit self) -> Reading {
  _ = @finish_period()
  expect @board.spoiled_samples == 0
  with Bridge = edit @board { @driver.read_currents() }
}

// The lengths of the pulses that the switches will make in the next period, before their pauses.
fn Rig.next_lengths(self) -> [Int; 3] {
  var board = copy @board, lengths = [-Int(@driver.timing.dead_time); 3]
  _ = run_to_period_end(edit board)
  for _ in 0..@driver.timing.period {
    board.run_tick()
    for wire, side in board.switches() { lengths[wire] += Int(side != :low) }
  }

  lengths
}

// Sets a voltage, and returns its pulses' lengths.
fn Rig.lengths_for(
  edit self,
  amplitude: Amplitude,
  expected: Currents? = none,
  angle: Angle = 0,
) -> [Int; 3] {
  with Bridge = edit @board { @driver.set_voltage(amplitude, angle, expected) }
  @next_lengths()
}

// Whether the mean currents of the period that's starting are within 0.05 A of these.
fn Rig.has_mean_currents(self, amps: [F64; 3]) -> Bool {
  var board = copy @board, means = [0.0; 3]
  period = @driver.timing.period
  for _ in 0..period {
    board.run_tick()
    for wire in 0..3 { means[wire] += board.motor.amps[wire] / F64(period) }
  }

  [0, 1, 2].all(wire => (means[wire] - amps[wire]).abs() <= 0.05)
}

test "with the currents expected, even 5 V drives a held rotor as it should" {
  var rig = banded_rig(Motor { is_jammed: true })
  amplitude = try rig.driver.amplitude_for(5000, 325_000)
  expected = Currents { a: 720_000, b: -360_000, c: -360_000 }
  for _ in 0..600 {
    _ = rig.next_reading()
    expect rig.lengths_for(amplitude, expected) == [516, 463, 463]
  }

  expect rig.has_mean_currents([0.72, -0.36, -0.36])
}

test "a correction rounds toward zero, is one dead time at most, and needs a band" {
  (expected, lengths) = each(
    (Currents { a: 199_999, b: -9999, c: -190_000 }, [509, 490, 471]),
    (Currents { a: Int.max_value(), b: Int.min_value(), c: 0 }, [510, 470, 490]),
  )
  var rig = banded_rig(), plain = banded_rig(band: none)
  expect rig.lengths_for(0, expected) == lengths
  expect plain.lengths_for(0, expected) == [490, 490, 490]

  // Expected currents are never reported, and never trip the limit.
  expect rig.next_reading() == :unmeasured
  expect rig.next_reading() == no_current
}

test "a band has to be from 1 to 1,000,000,000 microamps" {
  (bad, good) = each((0, 1), (1_000_000_001, 1_000_000_000))
  sim.allow_panics(1)
  expect tasks.isolated(() => Driver(test_timing(), test_sensor, band_microamps: bad).state) fails _
  expect Band.of(bad) is none
  expect Driver(test_timing(), test_sensor, band_microamps: good).state == :stopped
}

test "in a span of just four windows, a correction can shut both, and that's no fault" {
  var rig = banded_rig(period: 260)
  for _ in 0..2 { _ = rig.cycle(0, 0) }
  rig.board.motor.amps = [1.0, -0.5, -0.5]
  held = Currents { a: 1_000_000, b: -500_000, c: -500_000 }
  expect rig.lengths_for(0, held) == [140, 100, 100]
  _ = rig.next_reading()
  expect rig.next_reading() == :all_three(held)

  for (microamps, length) in [(-1_000_000, 100), (1_000_000, 140)] {
    expect rig.lengths_for(0, Currents { a: microamps, b: microamps, c: microamps }) == [length; 3]
    expect (try rig.driver.loaded).settings.triggers is [none, none]
    _ = rig.next_reading()
    expect rig.next_reading() == :unmeasured
  }
}

test "near full voltage a pulse is cut to the span, and the driver says so" {
  var rig = banded_rig()
  driving = Currents { a: 2_000_000, b: 0, c: -2_000_000 }
  braking = Currents { a: -2_000_000, b: 0, c: 2_000_000 }
  expect rig.lengths_for(62_860, driving, angle: 5461) == [980, 490, 0]
  expect not rig.driver.was_cut()
  expect rig.lengths_for(63_000, driving, angle: 5461) == [980, 490, 0]
  expect rig.driver.was_cut()
  _ = rig.next_reading()
  expect rig.driver.was_cut()
  if each(true, false) {
    rig.stop()
    expect not rig.driver.was_cut()
    rig.start()
    expect not rig.driver.was_cut()
  }

  expect rig.lengths_for(63_000, braking, angle: 5461) == [941, 490, 39]
  expect not rig.driver.was_cut()
}

test "with a band, 30 V drives twice the current through a held rotor" {
  (band, last_lengths, amps): (Band?, [Int; 3], [F64; 3]) = each(
    (200_000, [550, 430, 430], [4.33, -2.17, -2.17]),
    (none, [530, 450, 450], [2.17, -1.08, -1.08]),
  )
  var rig = banded_rig(Motor { is_jammed: true }, band)
  amplitude = try rig.driver.amplitude_for(30_000, 325_000)
  for _ in 0..600 { _ = rig.cycle(amplitude, 0) }
  expect rig.next_lengths() == last_lengths
  expect rig.has_mean_currents(amps)
  expect rig.board.spoiled_samples == 0
}

// These turn the longest pulse of a low voltage at angle 0 into the shortest.
const opposing = Reading.all_three(Currents { a: -3_000_000, b: 2_900_000, c: 100_000 })

// A rig that has just reported those currents for the first time.
fn opposed_rig() -> Rig {
  var rig = banded_rig()
  expect rig.lengths_for(1000) == [496, 483, 483]
  expect rig.next_reading() == :unmeasured
  rig.board.motor.amps = [-3.0, 2.9, 0.1]
  expect rig.next_reading() == opposing
  rig
}

test "expected currents count for one voltage, and readings follow the pulses' new ranks" {
  var rig = opposed_rig()
  expect rig.lengths_for(1000) == [476, 503, 493]
  expect rig.next_reading() == opposing
  expect rig.lengths_for(1000, Currents { a: 1_000_000, b: -500_000, c: -500_000 })
    == [516, 463, 463]
  for _ in 0..3 {
    expect rig.next_reading() == opposing
    expect rig.lengths_for(1000) == [476, 503, 493]
  }
}

test "a period with no new voltage repeats the same pulses, whatever has been reported" {
  expect opposed_rig().next_lengths() == [496, 483, 483]
}

test "a stop or a fault forgets the reported currents" {
  var rig = opposed_rig()
  match each(Problem.all) {
    :not_started => rig.stop()
    :overcurrent => {
      rig.trip()
      if each(true, false) { expect rig.next_reading() fails :overcurrent }
      rig.clear_fault()
    }
    :missed_deadline => {
      _ = rig.finish_period()
      expect rig.next_reading() fails :missed_deadline
      rig.clear_fault()
    }
  }

  rig.start()
  expect rig.lengths_for(1000) == [496, 483, 483]
}

test "a current is forgotten after eight readings without it, which opens the window that it shut" {
  var rig = banded_rig()
  for _ in 0..2 { _ = rig.cycle(0, 0) }
  rig.board.motor.amps = [2.0, -1.0, -1.0]
  held = Reading.all_three(Currents { a: 2_000_000, b: -1_000_000, c: -1_000_000 })
  for _ in 0..2 {
    expect rig.next_reading() == held
    expect rig.lengths_for(65_535) == [934, 45, 45]
  }

  for count in 1..=8 {
    expect rig.next_reading() == :only_one(:a, 2_000_000)
    expect rig.lengths_for(65_535) == if count < 8 { [934, 45, 45] } else { [934, 65, 65] }
  }

  expect rig.next_reading() == :only_one(:a, 2_000_000)
  expect rig.next_reading() == held
}

// The plain version looks through the last eight readings.
fn last_reported(readings: [Reading], wire: Wire) -> Int {
  for reading in reverse readings.last_items(8) {
    if reading is :all_three(found) { return found.of(wire) }
    if reading is :only_one(measured, microamps) and measured == wire { return microamps }
  }

  0
}

// One voltage, set in several periods in a row. The true currents are in the sensor's steps.
type Stretch {
  amplitude: Amplitude,
  angle: Angle,
  expected: Currents?,
  a: i8,
  b: i8,
  periods: Periods,
}

type Periods = Int where 1 <= it <= 12

// Compares each period's pulses with the plain rules, and its reading with the true currents.
fn check_stretches(period: Int, stretches: [Stretch]) -> List<Reading> {
  var rig = banded_rig(period: period), readings = List<Reading>()
  for _ in 0..2 { readings.push(rig.cycle(0, 0)) }
  for Stretch { amplitude, angle, expected, a, b, periods } in stretches {
    flowing = Currents { a: Int(a) * 10_000, b: Int(b) * 10_000, c: -(Int(a) + b) * 10_000 }
    var plain = banded_rig(band: none, period: period)
    asked = plain.lengths_for(amplitude, angle: angle)
    for wire in Wire.all {
      rig.board.motor.amps[Int(wire)] = F64(flowing.of(wire)) / 1e6
    }

    for _ in 0..periods {
      reading = rig.next_reading()
      if reading is :all_three(found) { expect found == flowing }
      if reading is :only_one(wire, microamps) { expect microamps == flowing.of(wire) }
      readings.push(reading)

      wanted = Wire.all.map(wire => {
        used = expected?.of(wire) else last_reported(readings, wire)

        // A tick is a twentieth of the dead time, so it takes a twentieth of the band.
        asked[Int(wire)] + (used / 10_000).clamp(-20, 20)
      })

      fitted = wanted.map(length => length.clamp(0, period - 20))
      expect rig.lengths_for(amplitude, expected, angle)[..] == fitted
      expect rig.driver.was_cut() == (fitted != wanted)
    }
  }

  readings
}

test "the pulses follow the rules, and readings are true, however voltages and currents jump" (
  stretches: List<Stretch>,
) {
  set_time_limit(120s)
  _ = check_stretches(each(260, 330), stretches)
}

test "unmeasured readings count toward the eight too" {
  open = Stretch { amplitude: 0, angle: 0, expected: none, a: 100, b: -50, periods: 4 }
  inward = Currents { a: 200_000, b: 200_000, c: 200_000 }
  shut = Stretch { ..open, expected: inward, periods: each(6..=10) }
  readings = check_stretches(260, [open, shut, open])
  expect readings[2..].count(reading => reading == :unmeasured) == shut.periods
}

test "the simulated motor gets the voltage that was asked for, pauses included" {
  (a, b, c) = each((3, -7, 4), (-3, 7, -4), (3, 4, -7))
  amps = [F64(a), F64(b), F64(c)]
  expected = Currents { a: a * 1_000_000, b: b * 1_000_000, c: c * 1_000_000 }
  amplitude = each(u16(0), 1000, 60_000)
  angle = u16(each(0..16) * 4096)

  // With no resistance, a current changes by just the voltage that its wire has had.
  var rig = banded_rig(Motor { ohms: 0.0, henries: 1.0, is_jammed: true })
  _ = rig.lengths_for(amplitude, expected, angle)
  _ = rig.finish_period()
  rig.board.motor.amps = amps
  _ = rig.finish_period()

  errors = [0, 1, 2].map(wire => {
    ticks = (rig.board.motor.amps[wire] - amps[wire]) / 325.0 * 20e6
    turns = F64(angle) / 65_536.0 - F64(wire) / 3.0
    ticks - 980.0 * F64(amplitude) / 65_536.0 / F64(3).sqrt() * (tau * turns).cos()
  })

  for wire in 0..3 { expect (errors[wire] - errors[(wire + 1) % 3]).abs() <= 1.25 }
}

// What the held currents look like when the zero has drifted up by 20 codes.
const drifted_reading = Reading.all_three(Currents { a: 2_200_000, b: -500_000, c: -1_700_000 })

// README.md's driver, on a board whose zero isn't the driver's. It has been started.
fn drifted_rig(true_zero: u16 = 2068, band: Band? = none, period: Int = 1000) -> Rig {
  var rig = banded_rig(band: band, period: period)
  sensor = Sensor { ..test_sensor, zero_code: true_zero }
  hardware = Hardware { timing: rig.driver.timing, sensor, ticks_per_second: 20e6 }
  rig.board = Board(hardware, held_motor)
  rig
}

fn Rig.drive(
  edit self,
  measure_zero: Bool = false,
  amplitude: Amplitude = 10_000,
  angle: Angle = 5461,
) {
  with Bridge = edit @board {
    @driver.set_voltage(amplitude, angle, measure_zero: measure_zero)
  }
}

// Waits for the next period, reads the one that has ended, and sets a voltage.
fn Rig.read_and_drive(
  edit self,
  measure_zero: Bool = false,
  amplitude: Amplitude = 10_000,
) -> Reading {
  reading = @next_reading()
  @drive(measure_zero, amplitude)
  reading
}

// Sets the first voltage and the second, and holds these currents once the switches are running.
fn Rig.begin(edit self, measure_zero: Bool = false, amps: [F64; 3] = [2.0, -0.5, -1.5]) {
  @drive(measure_zero)
  expect @read_and_drive() == :unmeasured
  @board.motor.amps = amps
}

test "readings that were for the zero count toward the eight" {
  var rig = drifted_rig(band: 200_000)
  rig.drive(measure_zero: true, amplitude: 1000, angle: 0)
  expect rig.cycle(1000, 0) == :unmeasured
  rig.board.motor.amps = [-3.0, 2.9, 0.1]
  expect rig.cycle(1000, 0) == :unmeasured
  expect rig.cycle(1000, 0) == opposing
  expect rig.next_lengths() == [476, 503, 493]

  // The two voltages before these are still to be read.
  for count in -1..=8 {
    expect rig.next_reading() == if count < 1 { opposing } else { :unmeasured }
    rig.drive(measure_zero: true, amplitude: 1000, angle: 0)
    expect rig.next_lengths() == if count < 8 { [476, 503, 493] } else { [496, 483, 483] }
  }
}

test "requests that have no room leave a band the currents that it remembers" {
  var rig = drifted_rig(band: 200_000), plain = drifted_rig()
  [a, b, c] = plain.lengths_for(60_000, angle: 5461)
  rig.begin()
  for _ in 0..12 {
    expect rig.read_and_drive(measure_zero: true, amplitude: 60_000) == drifted_reading
    expect rig.next_lengths() == [a + 20, b - 20, c - 20]
  }
}
