// A simulated board and pump, which run one timer tick at a time. The board panics if its switches
// are driven in a way that would destroy real ones.

pub module

import ./monoshunt { Bridge, Codes, Sensor, Settings, Timing }
import ./sim/motor

pub type Motor = motor.Motor

pub data Hardware {
  timing: Timing,
  sensor: Sensor,
  ticks_per_second: F64,
  supply_volts: F64 = 325.0,

  // The overcurrent interrupt comes when the sensor carries more than this, in either direction.
  trip_amps: F64 = 12.0,
}

pub type Interrupt = period_started | overcurrent

// Which of a wire's two switches is on.
pub type Side = high | low | neither

// A wire's switches, with the one that was last on and how long both have been off since.
type Pair { side: Side = :neither, last_on: Side = :neither, ticks_off: Int = 0 }

pub type Board {
  pub motor: Motor,
  pub periods: u32 = 0,
  pub readonly tick: Int = 0,

  // How many samples were taken while the sensor was ringing. Each one gave a wrong code.
  pub readonly spoiled_samples: Int = 0,
  hardware: Hardware,
  pairs: [Pair; 3] = [Pair {}; 3],
  loaded: Settings? = none,
  active: Settings? = none,
  is_enabled: Bool = false,
  will_enable: Bool = false,
  is_latched: Bool = false,
  is_period_pending: Bool = false,
  is_overcurrent_pending: Bool = false,
  sensor_amps: F64 = 0.0,
  quiet_ticks: Int = 0,

  // The time since the rotor was last moved, and the charge that each wire has carried in it.
  unturned_seconds: F64 = 0.0,
  coulombs: [F64; 3] = [0.0; 3],

  // As in a real converter, a result stays until another replaces it.
  new_codes: Codes = [none, none],
  finished_codes: Codes = [none, none],
}

pub fn Board.new(hardware: Hardware, motor: Motor = Motor {}) -> Board { Board { hardware, motor } }

// The switches of wires a, b and c, in the tick that ran last.
pub fn Board.switches(self) -> [Side; 3] { [@pairs[0].side, @pairs[1].side, @pairs[2].side] }

// Runs for at least a tick, and then until there's an interrupt for the caller to handle.
pub fn Board.run_until_interrupt(edit self) -> Interrupt {
  loop {
    @run_tick()
    if replace(edit @is_overcurrent_pending, false) { return :overcurrent }
    if replace(edit @is_period_pending, false) { return :period_started }
  }
}

// An interrupt that comes in this tick waits for the next `run_until_interrupt`.
pub fn Board.run_tick(edit self) {
  @quiet_ticks += 1
  for wire in 0..3 { @move_switches(wire, @wanted_side(wire)) }
  @conduct()
  if @is_current_too_high() and not @is_latched { @is_overcurrent_pending = true }
  @convert()
  @tick += 1

  // Callers mostly look at the motor, or change it, as a period starts. So it's up to date then.
  if @tick == @period() or @unturned_seconds >= rotor_step_seconds { @turn_rotor() }
  if @tick == @period() { @start_period() }
}

fn Board.period(self) -> Int {
  if @active is some(settings) { settings.period } else { @hardware.timing.period }
}

fn Board.is_current_too_high(self) -> Bool { @sensor_amps.abs() > @hardware.trip_amps }

fn Board.wanted_side(self, wire: Int) -> Side {
  if not @is_enabled or @is_latched { return :neither }
  settings = @active else panic("the switches were enabled with no settings")
  leg = settings.legs[wire]
  match (leg.is_high_on(@tick), leg.is_low_on(@tick)) {
    (true, true) => panic("both switches of a wire are on")
    (true, false) => :high
    (false, true) => :low
    (false, false) => :neither
  }
}

fn Board.move_switches(edit self, wire: Int, side: Side) {
  edit pair = @pairs[wire]
  if side != pair.side { @quiet_ticks = 1 }
  pair.side = side
  if side == :neither {
    pair.ticks_off += 1
    return
  }

  is_handover = pair.last_on != :neither and pair.last_on != side
  if is_handover and pair.ticks_off < @hardware.timing.dead_time {
    panic("a switch came on before the dead time was over")
  }

  pair.last_on = side
  pair.ticks_off = 0
}

fn Board.conduct(edit self) {
  var volts = [0.0; 3]
  @sensor_amps = 0.0
  for wire, pair in @pairs {
    // With both switches off, a current out of the motor goes through the high one's diode.
    amps = @motor.amps[wire]
    if pair.side == :high or (pair.side == :neither and amps < 0.0) {
      volts[wire] = @hardware.supply_volts
      @sensor_amps += amps
    }
  }

  seconds = 1.0 / @hardware.ticks_per_second
  @motor.apply(volts, seconds)
  @unturned_seconds += seconds
  for wire in 0..3 { @coulombs[wire] += @motor.amps[wire] * seconds }
}

// The rotor is moved this often, however long the period is. That suits one that's a hundred times
// lighter than the default. Moving it in every tick would make the board three times as slow.
const rotor_step_seconds = 5e-6

fn Board.turn_rotor(edit self) {
  seconds = replace(edit @unturned_seconds, 0.0)
  [a, b, c] = replace(edit @coulombs, [0.0; 3])
  @motor.turn(seconds, mean_amps: [a / seconds, b / seconds, c / seconds])
}

// How far ringing throws a sample off.
const ringing_amps = 3.0

fn Board.convert(edit self) {
  settings = @active else return
  Hardware { timing, sensor, .. } = @hardware
  for sample, trigger in settings.triggers {
    start = trigger else continue
    if @tick + 1 != start + timing.sample_time { continue }

    var amps = @sensor_amps
    if @quiet_ticks < timing.settle_time + timing.sample_time {
      amps += ringing_amps
      @spoiled_samples += 1
    }

    code = F64(sensor.zero_code) + amps * 1e6 / F64(sensor.microamps_per_code)
    @new_codes[sample] = u16(code.round().to_int_clamped(0, sensor.highest_code))
  }
}

fn Board.start_period(edit self) {
  @tick = 0
  @periods = @periods +% 1
  @finished_codes = @new_codes
  @active = @loaded
  if replace(edit @will_enable, false) { @is_enabled = true }
  @is_period_pending = true
}

pub Board is Bridge {
  fn load(edit self, settings: Settings) { @loaded = settings }
  fn codes(self) -> Codes { @finished_codes }
  fn period_number(self) -> u32 { @periods }
  fn enable(edit self) { @will_enable = true }

  fn disable(edit self) {
    @is_enabled = false
    @will_enable = false
  }

  fn trip(edit self) {
    @is_latched = true
    @is_overcurrent_pending = false
  }

  fn is_tripped(self) -> Bool { @is_latched }
  fn clear_trip(edit self) {
    if not @is_current_too_high() { @is_latched = false }
  }
}
