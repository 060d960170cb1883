// The driver on a model of its hardware, for the rules that span several calls. Any call may come
// at any time, and before each hardware operation the interrupt may cut in and periods may end.
// Nothing imports this file.

import ./core/settings { Plan }
import ./monoshunt {
  Amplitude, Angle, Band, Bridge, Codes, CurrentLimit, Currents, Driver, Reading, Sensor, Settings,
  Timing,
}
import ./proved { clips_truly, could_give, is_in_range, is_sampled_within, is_true_of }

// All that's outside the driver's control. The proofs hold whatever it answers.
pub port World {
  periods_ended() -> u32
  is_current_too_high() -> Bool
  codes() -> Codes
}

// What `Bridge` describes, a period at a time.
type BridgeModel {
  loaded: Settings? = none,

  // The settings that the switches have followed through all of this period so far, and through all
  // of the last one. They're none if the switches were held off for any of it.
  followed: Settings? = none,
  finished: Settings? = none,
  is_enabled: Bool = false,
  will_enable: Bool = false,
  is_latched: Bool = false,
  period_number: u32,

  // How many periods have ended since the driver last asked for the number.
  unseen_periods: u32 = 0,

  // The codes that the driver last fetched, and the settings that they were really taken under.
  codes: Codes = [none, none],
  sampled: Settings? = none,
}

fn BridgeModel.let_time_pass(edit self) {
  if World.is_current_too_high() { @latch() }

  // The model stops short of 2^32 periods unseen, since the number would then look unchanged.
  periods = min(World.periods_ended(), u32.max_value() - @unseen_periods)
  @unseen_periods += periods
  @period_number = @period_number +% periods

  // After two periods, the rest are all alike.
  if periods >= 1 { @start_period() }
  if periods >= 2 { @start_period() }
}

fn BridgeModel.start_period(edit self) {
  @is_enabled = @is_enabled or @will_enable
  @will_enable = false
  @finished = @followed
  @followed = if @is_enabled and not @is_latched { @loaded } else { none }
}

fn BridgeModel.latch(edit self) {
  @is_latched = true
  @followed = none
}

BridgeModel is Bridge {
  fn load(edit self, settings: Settings) {
    @let_time_pass()
    @loaded = settings
  }

  fn codes(edit self) -> Codes {
    @let_time_pass()
    @codes = World.codes()
    @sampled = @finished
    @codes
  }

  fn period_number(edit self) -> u32 {
    @let_time_pass()
    @unseen_periods = 0
    @period_number
  }

  fn enable(edit self) {
    @let_time_pass()
    @will_enable = true
  }

  fn disable(edit self) {
    @let_time_pass()
    @is_enabled = false
    @will_enable = false
    @followed = none
  }

  fn trip(edit self) {
    @let_time_pass()
    @latch()
  }

  fn is_tripped(edit self) -> Bool {
    @let_time_pass()
    @is_latched
  }

  fn clear_trip(edit self) {
    @let_time_pass()
    if not World.is_current_too_high() { @is_latched = false }
  }
}

// Whether the driver's plan, if it has one, is for these settings.
spec fn is_plan_of(plan: Plan?, settings: Settings?, timing: Timing) -> Bool {
  if plan is some(known) { known.is_sound(timing) and settings == known.settings } else { true }
}

// Whether a running driver's plans are the timer's. They're a step behind from the start of a
// period until `read_currents`. Once the latch is set, or a period is missed, the next call faults.
spec fn is_mirror(driver: Driver, hardware: BridgeModel) -> Bool {
  hardware.period_number == driver.period_number +% hardware.unseen_periods
    and is_plan_of(driver.loaded, hardware.loaded, driver.timing)
    and (hardware.is_latched or match hardware.unseen_periods {
      0 => is_plan_of(driver.active, hardware.followed, driver.timing)
      1 => is_plan_of(driver.active, hardware.finished, driver.timing)
        and hardware.followed == hardware.loaded
      else => true
    })
}

// These claims hold after any calls of its methods, in any order.
pub type Inverter { driver: Driver, hardware: BridgeModel }
  // The switches are enabled just when the driver says that it's running.
  claim (@driver.state == :running) == (@hardware.is_enabled or @hardware.will_enable)
  claim if @driver.state == :running { is_mirror(@driver, @hardware) }

  // Once the latch is set, the switches stay off until a `clear_fault`, and then a `start`.
  claim every method except [clear_fault] {
    if old @hardware.is_latched { @hardware.is_latched }
  }
  claim every method except [start] {
    if (old self).is_held_off() { @is_held_off() }
  }

spec fn Inverter.is_held_off(self) -> Bool {
  @hardware.is_latched or @driver.state is :stopped | :faulted(_)
}

spec fn Inverter.is_in_first_period(self) -> Bool {
  @driver.is_first_period(@hardware.period_number)
}

pub fn Inverter.new(
  timing: Timing,
  sensor: Sensor,
  period_number: u32,
  limit: CurrentLimit? = none,
  band: Band? = none,
) -> Inverter {
  Inverter { driver: Driver(timing, sensor, limit, band), hardware: BridgeModel { period_number } }
}

pub fn Inverter.wait(edit self) { @hardware.let_time_pass() }

pub fn Inverter.on_overcurrent(edit self) {
  claim @hardware.is_latched

  with Bridge = edit @hardware { monoshunt.on_overcurrent() }
}

pub fn Inverter.start(edit self) {
  with Bridge = edit @hardware { @driver.start() }
}

pub fn Inverter.stop(edit self) {
  with Bridge = edit @hardware { @driver.stop() }
}

pub fn Inverter.clear_fault(edit self) {
  with Bridge = edit @hardware { @driver.clear_fault() }
}

pub fn Inverter.set_voltage(
  edit self,
  amplitude: Amplitude,
  angle: Angle,
  expected: Currents? = none,
  measure_zero: Bool = false,
) {
  with Bridge = edit @hardware {
    @driver.set_voltage(amplitude, angle, expected, measure_zero)
  }
}

pub fn Inverter.read_currents(edit self) -> Reading {
  // A current is only reported from a period in which the switches followed the timer throughout.
  // It's then the wire's true one, going by the settings that really ran.
  claim if succeeds and result != :unmeasured {
    @hardware.sampled is some(settings) and every currents: Currents {
      if could_give(currents, @driver.timing, @driver.sensor, settings, @hardware.codes) {
        is_true_of(result, currents)
      }
    }
  }

  // Likewise the driver only sets the latch if a wire really was over its limit, or had reached
  // an end of the converter's range, in such a period.
  claim if BridgeModel.trip called {
    @driver.limit_microamps is some(limit)
      and @hardware.sampled is some(settings)
      and every currents: Currents {
        if could_give(currents, @driver.timing, @driver.sensor, settings, @hardware.codes)
            and clips_truly(currents, @driver.timing, @driver.sensor, settings, @hardware.codes) {
          not Reading.all_three(currents).is_within(limit)
            or not is_in_range(currents, @driver.sensor, settings)
        }
      }
  }

  // A driver never runs on after sampling a wire whose true current was over its limit, however far
  // over, and whatever the converter made of it.
  claim if succeeds and old @driver.active is not none and @driver.limit_microamps is some(limit) {
    @hardware.sampled is some(settings) and every currents: Currents {
      if could_give(currents, @driver.timing, old @driver.sensor, settings, @hardware.codes) {
        is_sampled_within(currents, settings, @hardware.codes, limit)
      }
    }
  }

  // The zero only changes to the code of a sample that was taken while the sensor carried nothing,
  // in such a period. So it's then the board's true zero, whatever the currents were.
  claim if @driver.sensor != old @driver.sensor {
    @hardware.codes[0] == @driver.sensor.zero_code
      and @hardware.sampled is some(settings)
      and settings.triggers[0] is some(at)
      and settings.is_idle(@driver.timing, at)
  }

  claim if @driver.sensor != old @driver.sensor {
    @hardware.sampled is some(settings) and every actual: Sensor {
      every currents: Currents {
        if actual.highest_code == @driver.sensor.highest_code
            and could_give(currents, @driver.timing, actual, settings, @hardware.codes) {
          @driver.sensor.zero_code == actual.zero_code
        }
      }
    }
  }

  // An overcurrent that it reports for the first time has latched the board, and not just the
  // driver.
  claim if old @driver.state == :running and @driver.state == :faulted(:overcurrent) {
    @hardware.is_latched
  }

  with Bridge = edit @hardware { @driver.read_currents() }
}

// Lets one period end, just before the operation that it counts down to. With none, no period ends.
type Punctual { operations_left: u8? }

Punctual is World {
  fn periods_ended(edit self) -> u32 {
    left = @operations_left else return 0
    @operations_left = u8.of(Int(left) - 1)
    if left == 0 { 1 } else { 0 }
  }

  fn is_current_too_high(self) -> Bool { World.is_current_too_high() }
  fn codes(self) -> Codes { World.codes() }
}

// What one call of `set_voltage` is given.
pub data Voltage { amplitude: Amplitude, angle: Angle, expected: Currents?, measure_zero: Bool }

// The interrupt's handler, which is done before its period ends.
fn serve(edit inverter: Inverter, voltage: Voltage) {
  // It's on time if a period has just started, or if it was waiting when the first voltage was set.
  spec is_on_time = old inverter.hardware.unseen_periods == 1 or (old inverter).is_in_first_period()
  claim if old inverter.driver.state == :running and is_on_time {
    if succeeds {
      inverter.driver.state == :running and inverter.hardware.unseen_periods == 0
    } else {
      inverter.hardware.is_latched
    }
  }

  with World = Punctual { operations_left: none } {
    _ = inverter.read_currents()
    inverter.set_voltage(voltage.amplitude, voltage.angle, voltage.expected, voltage.measure_zero)
  }
}

// Sets the first voltage, with a period ending before any one of its operations or not at all. Then
// it serves the interrupt that may be waiting, and each one after that.
pub fn run_from_first_voltage(
  edit inverter: Inverter,
  period_ends_at: u8?,
  first: Voltage,
  waiting: Voltage?,
  later: [Voltage],
) {
  require inverter.driver.state == :starting

  // However it began, nothing but an overcurrent stops a driver that's served on time.
  claim if succeeds { inverter.driver.state == :running } else { inverter.hardware.is_latched }

  with World = Punctual { operations_left: period_ends_at } {
    inverter.set_voltage(first.amplitude, first.angle, first.expected, first.measure_zero)
  }

  // The steps show that each interrupt is on time. Without them the proof needs a long search.
  prove inverter.driver.state == :running and inverter.hardware.unseen_periods == 0
  prove inverter.is_in_first_period()
  if waiting is some(voltage) { serve(edit inverter, voltage) }
  for voltage in later {
    // Each interrupt leaves the driver in step with the timer, as the first voltage did.
    invariant inverter.driver.state == :running and inverter.hardware.unseen_periods == 0

    with World = Punctual { operations_left: 0 } { inverter.wait() }

    // Exactly one period has ended, so this interrupt is on time too.
    prove inverter.driver.state == :running and inverter.hardware.unseen_periods == 1
    serve(edit inverter, voltage)
  }
}
