import sim
import tasks
import ./monoshunt { Leg }

// Its currents hardly change, so the codes are exact.
fn steady_board(amps: [F64; 3]) -> Board {
  sensor = Sensor { zero_code: 2048, highest_code: 4095, microamps_per_code: 10_000 }
  hardware = Hardware { timing: Timing(100, 2, 5, 3), sensor, ticks_per_second: 2e6 }
  Board(hardware, Motor { henries: 1e9, is_jammed: true, amps })
}

const early = Leg { low_off: 10, high_on: 12, high_off: 90, low_on: 92 }
const late = Leg { low_off: 40, high_on: 42, high_off: 60, low_on: 62 }

// Runs up to the start of the switches' first period.
fn start(edit board: Board, a: Leg, triggers: [u16?; 2]) {
  with Bridge = edit board {
    Bridge.load(Settings { period: 100, legs: [a, late, late], triggers })
    Bridge.enable()
  }

  _ = board.run_until_interrupt()
}

test "a sample is right only once the sensor has settled, and until the next edge" {
  (trigger, code) = each((u16(16), u16(2448)), (17, 2148), (37, 2148), (38, 2298))
  var board = steady_board([1.0, -1.5, 0.5])
  start(edit board, early, [trigger, none])
  expect board.switches() == [:neither, :neither, :neither]
  expect board.run_until_interrupt() == :period_started
  expect board.finished_codes == [code, none]
}

test "too much current raises the interrupt as soon as the sensor carries it" {
  var board = steady_board([0.0; 3])
  start(edit board, early, [none, none])
  board.motor.amps = [13.0, -6.0, -7.0]
  expect board.run_until_interrupt() == :overcurrent
  expect board.tick == 13
}

test "the board won't stand for overlapping switches, or a short pause" {
  leg = each(Leg { ..early, high_on: 9 }, Leg { ..early, high_on: 11 }, Leg { ..early, low_on: 91 })
  sim.allow_panics(1)
  expect tasks.isolated(() => {
    var board = steady_board([0.0; 3])
    start(edit board, leg, [none, none])
    board.run_until_interrupt()
  }) fails _
}

test "an overcurrent that comes during run_tick waits to be handled" {
  var board = steady_board([0.0; 3])
  start(edit board, early, [none, none])
  board.motor.amps = [40.0, -20.0, -20.0]
  for _ in 0..95 { board.run_tick() }
  expect board.run_until_interrupt() == :overcurrent
}

test "the interrupt comes just when the sensor has carried too much, in either direction" (
  bursts: List<(i8, u8)>,
) {
  var board = steady_board([0.0; 3])
  start(edit board, early, [none, none])
  for (amps, ticks) in bursts {
    board.motor.amps = [F64(amps), F64(amps) / -2.0, F64(amps) / -2.0]
    var was_too_high = false
    for _ in 0..Int(ticks) {
      board.run_tick()
      was_too_high = was_too_high or board.sensor_amps.abs() > 12.0
    }

    board.motor.amps = [0.0; 3]
    expect (board.run_until_interrupt() == :overcurrent) == was_too_high
  }
}

test "setting the latch answers an overcurrent that's waiting" {
  var board = steady_board([40.0, -20.0, -20.0])
  board.run_tick()
  with Bridge = edit board { Bridge.trip() }
  expect board.run_until_interrupt() == :period_started
}
