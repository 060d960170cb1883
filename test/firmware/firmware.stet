// Each of the driver's calls as firmware would build it, on registers that take no time.
//
// The claims are here and not on Driver, where they'd forbid a user's own Bridge to allocate.

must terminate

import monoshunt { Amplitude, Angle, Bridge, Codes, Currents, Driver, Problem, Reading, Settings }

type Registers {
  settings: Settings,
  results: Codes,
  periods: u32,
  is_enabled: Bool,
  is_latched: Bool,
}

Registers is Bridge {
  fn load(edit self, settings: Settings) { @settings = settings }
  fn codes(self) -> Codes { @results }
  fn period_number(self) -> u32 { @periods }
  fn enable(edit self) { @is_enabled = true }
  fn disable(edit self) { @is_enabled = false }
  fn trip(edit self) { @is_latched = true }
  fn is_tripped(self) -> Bool { @is_latched }
  fn clear_trip(edit self) { @is_latched = false }
}

// The compiler knows nothing of what's in a handle, and each result is stored there. So no path
// and no work can be left out of the build.
pub type Firmware {
  driver: Driver,
  registers: Registers,
  reading: Reading,
  amplitude: Amplitude?,
  is_cut: Bool,
  samples_zero: Bool,
  zero_code: u16,
  problem: Problem?,
}

export fn Firmware.amplitude_for(edit self, millivolts: u32, supply_millivolts: u32) {
  claim never allocates

  @amplitude = @driver.amplitude_for(millivolts, supply_millivolts)
}

export fn Firmware.read_currents(edit self) {
  claim never allocates

  with Bridge = edit @registers { @reading = @driver.read_currents() } catch e { @problem = e }
}

export fn Firmware.set_voltage(
  edit self,
  amplitude: Amplitude,
  angle: Angle,
  expected: Currents?,
  measure_zero: Bool,
) {
  claim never allocates

  with Bridge = edit @registers {
    @driver.set_voltage(amplitude, angle, expected, measure_zero)
  } catch e {
    @problem = e
  }
}

export fn Firmware.was_cut(edit self) {
  claim never allocates

  @is_cut = @driver.was_cut()
}

export fn Firmware.samples_zero(edit self) {
  claim never allocates

  @samples_zero = @driver.samples_zero()
}

export fn Firmware.zero_code(edit self) {
  claim never allocates

  @zero_code = @driver.zero_code()
}

export fn Firmware.start(edit self) {
  claim never allocates

  with Bridge = edit @registers { @driver.start() } catch e { @problem = e }
}

export fn Firmware.stop(edit self) {
  claim never allocates

  with Bridge = edit @registers { @driver.stop() }
}

export fn Firmware.clear_fault(edit self) {
  claim never allocates

  with Bridge = edit @registers { @driver.clear_fault() } catch e { @problem = e }
}

export fn Firmware.on_overcurrent(edit self) {
  claim never allocates

  with Bridge = edit @registers { monoshunt.on_overcurrent() }
}
