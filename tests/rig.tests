// A driver on a simulated board, for the tests in this folder.

import monoshunt {
  Amplitude, Angle, Band, Bridge, Codes, CurrentLimit, Currents, Driver, Problem, Reading, Sensor,
  Settings, Timing,
}
import monoshunt/simulator { Board, Hardware, Motor, Side }
import ../fixtures { pump_sensor, pump_timing }

// A jammed motor whose currents stay wherever a test puts them, so a right reading is exact.
pub const held_motor = Motor { henries: 1e9, is_jammed: true }

// By default, this is README.md's driver and board.
pub data Setup {
  timing: Timing = pump_timing(),
  sensor: Sensor = pump_sensor,
  limit: CurrentLimit? = 12_000_000,
  band: Band? = none,
  motor: Motor = held_motor,

  // The board's own zero, which the driver isn't told.
  true_zero: u16 = 2048,
  trip_amps: F64 = 12.0,
  supply_volts: F64 = 325.0,
  ticks_per_second: F64 = 20e6,
}

// A short period, which is quick to simulate, and no limit. Its windows are wide, so that high
// voltages often shut one. The motor holds the `steady` currents.
pub const quick = Setup {
  timing: Timing(period: 100, dead_time: 2, settle_time: 13, sample_time: 3),
  limit: none,
  motor: Motor { ..held_motor, amps: [3.0, -7.0, 4.0] },
  ticks_per_second: 2e6,
}

pub const steady = Currents { a: 3_000_000, b: -7_000_000, c: 4_000_000 }

// Whether a reading measured something, and all of that is the `steady` currents.
pub fn is_true(reading: Reading) -> Bool {
  match reading {
    :all_three(found) => found == steady
    :only_one(wire, microamps) => microamps == steady.of(wire)
    :unmeasured => false
  }
}

// Keeps the settings that were last loaded. `Bridge.load.calls` would keep them all, which is too
// much for the longest tests.
type Recorder { loaded: Settings? = none }

Recorder is Bridge {
  fn load(edit self, settings: Settings) {
    @loaded = settings
    Bridge.load(settings)
  }

  forward codes, period_number, enable, disable, trip, is_tripped, clear_trip
}

// Nothing handles the board's own overcurrent interrupt, unless a test does.
pub type Rig {
  pub driver: Driver,
  pub board: Board,

  // A test sets this if it turns the switches off in the middle of a period, perhaps in a window.
  pub may_spoil_samples: Bool = false,
  recorder: Recorder = Recorder {},
}

// The driver hasn't been started.
pub fn Rig.new(setup: Setup = Setup {}) -> Rig {
  Setup { timing, sensor, limit, band, trip_amps, supply_volts, ticks_per_second, .. } = setup
  true_sensor = Sensor { ..sensor, zero_code: setup.true_zero }
  hardware = Hardware { timing, sensor: true_sensor, ticks_per_second, supply_volts, trip_amps }
  Rig { driver: Driver(timing, sensor, limit, band), board: Board(hardware, setup.motor) }
}

// The driver has been started, and has read its first currents, at zero voltage.
pub fn running_rig(setup: Setup = Setup {}) -> Rig {
  var rig = Rig(setup)
  rig.start()
  for _ in 0..3 { _ = rig.cycle(0, 0) }
  rig
}

pub fn Rig.start(edit self) {
  with Bridge = edit @board { @driver.start() }
}

pub fn Rig.stop(edit self) {
  with Bridge = edit @board { @driver.stop() }
}

pub fn Rig.clear_fault(edit self) {
  with Bridge = edit @board { @driver.clear_fault() }
}

pub fn Rig.trip(edit self) {
  with Bridge = edit @board { monoshunt.on_overcurrent() }
}

// Any codes that are given take the place of the converter's.
pub fn Rig.read_currents(edit self, codes: Codes? = none) -> Reading {
  with Bridge = edit @board {
    if codes is some(given) { Bridge.codes.answer_next(given) }
    @driver.read_currents()
  }
}

// The default voltage is low, and in the middle of a sector.
pub fn Rig.set_voltage(
  edit self,
  amplitude: Amplitude = 10_000,
  angle: Angle = 5461,
  expected: Currents? = none,
  measure_zero: Bool = false,
) {
  with Bridge = edit @board {
    with Bridge = edit @recorder {
      @driver.set_voltage(amplitude, angle, expected, measure_zero)
    }
  }
}

// What the timer was given for the latest voltage.
pub fn Rig.loaded_settings(self) -> Settings {
  @recorder.loaded else panic("no voltage has been set")
}

// Runs to the end of the period, and returns whether any switch was on.
pub fn run_to_period_end(edit board: Board) -> Bool {
  var was_on = false
  loop {
    board.run_tick()
    was_on = was_on or board.switches().any(side => side != :neither)
    if board.tick == 0 { return was_on }
  }
}

pub fn Rig.finish_period(edit self) -> Bool { run_to_period_end(edit @board) }

// Waits for the next period, and reads the one that has ended.
pub fn Rig.next_reading(edit self, codes: Codes? = none) -> Reading {
  _ = @finish_period()
  expect @may_spoil_samples or @board.spoiled_samples == 0
  @read_currents(codes)
}

// Waits for the next period, and does what its interrupt would.
pub fn Rig.cycle(
  edit self,
  amplitude: Amplitude = 10_000,
  angle: Angle = 5461,
  expected: Currents? = none,
  measure_zero: Bool = false,
) -> Reading {
  reading = @next_reading()
  @set_voltage(amplitude, angle, expected, measure_zero)
  reading
}

// Starts, sets the first voltage and the second, and holds these currents once the switches are
// running. The next reading is of the first voltage, which may ask for the zero.
pub fn Rig.begin(edit self, amps: [F64; 3] = [2.0, -0.5, -1.5], measure_zero: Bool = false) {
  @start()
  @set_voltage(measure_zero: measure_zero)
  expect @cycle() == :unmeasured
  @board.motor.amps = amps
}

// Expects the next reading to set the latch, and the switches to stay off.
pub fn Rig.expect_overcurrent(edit self) {
  expect @next_reading() fails :overcurrent
  with Bridge = edit @board { expect Bridge.is_tripped() }
  expect not @finish_period()
  expect @start() fails :overcurrent
}

// Ends the run by a stop, a trip or a skipped period, and has the next reading notice.
pub fn Rig.end_run(edit self, problem: Problem) {
  match problem {
    :not_started => @stop()
    :overcurrent => @trip()
    :missed_deadline => _ = @finish_period()
  }

  expect @next_reading() fails _
  expect @driver.state == if problem == :not_started { :stopped } else { :faulted(problem) }
}

// Clears the fault, if there is one, and starts again.
pub fn Rig.restart(edit self) {
  if @driver.state is :faulted(_) { @clear_fault() }
  expect @driver.state == :stopped
  @start()
}

// Which switches will be on at each tick of the next period.
pub fn Rig.next_switches(self) -> List<[Side; 3]> {
  var board = copy @board
  _ = run_to_period_end(edit board)
  List.filled_by(@loaded_settings().period, _ => {
    board.run_tick()
    board.switches()
  })
}

// Three currents, in microamps.
pub fn all_three(a: Int, b: Int, c: Int) -> Reading { :all_three(Currents { a, b, c }) }
