import sim
import tasks
import ./fixtures { pump_sensor, pump_timing }
import ./monoshunt { Angle, Driver, Leg }

// Its currents hardly change, so the codes are exact.
fn steady_board(amps: [F64; 3]) -> Board {
  hardware = Hardware { timing: Timing(100, 2, 5, 3), sensor: pump_sensor, ticks_per_second: 2e6 }
  Board(hardware, Motor { henries: 1e9, is_jammed: true, amps })
}

const early = Leg { low_off: 10, high_on: 12, high_off: 90, low_on: 92 }
const late = Leg { low_off: 40, high_on: 42, high_off: 60, low_on: 62 }

// Runs up to the start of the switches' first period.
fn start(edit board: Board, a: Leg, triggers: [u16?; 2]) {
  with Bridge = edit board {
    Bridge.load(Settings { period: 100, legs: [a, late, late], triggers })
    Bridge.enable()
  }

  _ = board.run_until_interrupt()
}

test "a sample is right only once the sensor has settled, and until the next edge" {
  (trigger, code) = each((u16(16), u16(2448)), (17, 2148), (37, 2148), (38, 2298))
  var board = steady_board([1.0, -1.5, 0.5])
  start(edit board, early, [trigger, none])
  expect board.switches() == [:neither, :neither, :neither]
  expect board.run_until_interrupt() == :period_started
  expect board.finished_codes == [code, none]
}

test "too much current raises the interrupt as soon as the sensor carries it" {
  var board = steady_board([0.0; 3])
  start(edit board, early, [none, none])
  board.motor.amps = [13.0, -6.0, -7.0]
  expect board.run_until_interrupt() == :overcurrent
  expect board.tick == 13
}

test "the board won't stand for overlapping switches, or a short pause" {
  leg = each(Leg { ..early, high_on: 9 }, Leg { ..early, high_on: 11 }, Leg { ..early, low_on: 91 })
  sim.allow_panics(1)
  expect tasks.isolated(() => {
    var board = steady_board([0.0; 3])
    start(edit board, leg, [none, none])
    board.run_until_interrupt()
  }) fails _
}

test "an overcurrent that comes during run_tick waits to be handled" {
  var board = steady_board([0.0; 3])
  start(edit board, early, [none, none])
  board.motor.amps = [40.0, -20.0, -20.0]
  for _ in 0..95 { board.run_tick() }
  expect board.run_until_interrupt() == :overcurrent
}

test "the interrupt comes just when the sensor has carried too much, in either direction" (
  bursts: List<(i8, u8)>,
) {
  var board = steady_board([0.0; 3])
  start(edit board, early, [none, none])
  for (amps, ticks) in bursts {
    board.motor.amps = [F64(amps), F64(amps) / -2.0, F64(amps) / -2.0]
    var was_too_high = false
    for _ in 0..Int(ticks) {
      board.run_tick()
      was_too_high = was_too_high or board.sensor_amps.abs() > 12.0
    }

    board.motor.amps = [0.0; 3]
    expect (board.run_until_interrupt() == :overcurrent) == was_too_high
  }
}

test "setting the latch answers an overcurrent that's waiting" {
  var board = steady_board([40.0, -20.0, -20.0])
  board.run_tick()
  with Bridge = edit board { Bridge.trip() }
  expect board.run_until_interrupt() == :period_started
}

// What the default motor did under a steady voltage. Its angles are in degrees.
type Run {
  peak_amps: F64 = 0.0,
  furthest_turn: F64 = 0.0,
  last_angle: F64 = 0.0,
  last_period_amps: [F64; 3] = [0.0; 3],
}

// Runs README.md's driver and board, with this timing. A fault fails the test.
fn run_steadily(timing: Timing, millivolts: u32, angle: Angle, milliseconds: Int) -> Run {
  var board = Board(Hardware { timing, sensor: pump_sensor, ticks_per_second: 20e6 }), run = Run {}
  var driver = Driver(timing, pump_sensor, limit_microamps: 12_000_000)
  amplitude = driver.amplitude_for(millivolts, 325_000) else panic("it's in the supply's reach")
  with Bridge = edit board { driver.start() }
  for _ in 0..(milliseconds * 20_000).ceil_div(timing.period) {
    with Bridge = edit board {
      _ = driver.read_currents()
      driver.set_voltage(amplitude, angle)
    }

    run.last_period_amps = [0.0; 3]
    for _ in 0..timing.period {
      board.run_tick()
      run.last_angle = board.motor.angle.to_degrees()
      run.furthest_turn = max(run.furthest_turn, run.last_angle.abs())
      for wire, amps in board.motor.amps {
        run.peak_amps = max(run.peak_amps, amps.abs())
        run.last_period_amps[wire] += amps / F64(timing.period)
      }
    }

    expect not board.is_overcurrent_pending
  }

  run
}

test "at a low switching frequency, 30 V turns the rotor to its angle and holds it there" {
  set_time_limit(120s)
  timing = pump_timing(each(16_000, 20_000, 40_000, 65_535))
  run = run_steadily(timing, 30_000, 5461, milliseconds: 1000)
  expect run.peak_amps <= 6.0
  expect (run.last_angle - 30.0).abs() <= 1.0
  expect 3.6 <= run.last_period_amps[0] <= 3.8
  expect -3.8 <= run.last_period_amps[2] <= -3.6
}

test "at zero voltage the rotor stays where it is" {
  set_time_limit(120s)
  timing = pump_timing(each(400, 1000, 40_000, 65_535))
  run = run_steadily(timing, 0, 0, milliseconds: 1000)
  expect run.furthest_turn <= 1.0
  expect run.peak_amps <= 0.2
}

// Every period that README.md's other times allow.
type Period = Int where 260 <= it <= 65_535

test "at any period, a rotor that's given no voltage doesn't move" (period: Period, angle: Angle) {
  set_time_limit(120s)
  expect run_steadily(pump_timing(period), 0, angle, milliseconds: 30).furthest_turn <= 0.2
}

// Up to a quarter turn from where the rotor begins, either way.
type NearbyAngle = Int where -16_384 <= it <= 16_384
type Millivolts = u32 where 30_000 <= it <= 50_000

test "at any period, the rotor comes to rest at the voltage's angle, and its currents obey Ohm's law" (
  period: Period,
  millivolts: Millivolts,
  angle: NearbyAngle,
) {
  set_time_limit(120s)
  run = run_steadily(Timing(period, 1, 30, 10), millivolts, u16.wrap(angle), milliseconds: 120)
  degrees = F64(angle) * 360.0 / 65_536.0
  winding_volts = F64(millivolts) / 1000.0 / F64(3).sqrt()

  // Rounding may cost 1.25 ticks of the supply between two wires, and their pauses two more.
  lost_volts = 3.25 / F64(period) * 325.0
  expect (run.last_angle - degrees).abs() <= 1.0 + (lost_volts / winding_volts).to_degrees()
  for wire, amps in run.last_period_amps {
    volts = winding_volts * (degrees - 120.0 * F64(wire)).to_radians().cos()
    expect (amps - volts / 4.0).abs() <= 0.05 + lost_volts / 4.0
  }
}
