// Times the driver's work for one period, and fails if it wouldn't leave most of the period free.

import monoshunt { Band, Bridge, Codes, Driver, Sensor, Settings, Timing }

// A switching period at 20 kHz is 50 us. The driver may have a twentieth of that, even unoptimized.
const budget_ns = 2500.0

// Hardware that takes no time. Its codes depend on all of the settings, so no work can be skipped.
// They're never clipped, since that would trip the limit.
type Registers { periods: u32 = 0, mixed: u16 = 0 }

Registers is Bridge {
  fn load(edit self, settings: Settings) {
    for leg in settings.legs {
      @mixed = @mixed +% leg.low_off +% leg.high_on +% leg.high_off +% leg.low_on
    }

    for trigger in settings.triggers {
      if trigger is some(tick) { @mixed = @mixed +% tick }
    }
  }

  fn codes(self) -> Codes {
    [(@mixed >> 4).clamp(1, 4094), (@mixed & 0xfff).clamp(1, 4094)]
  }

  fn period_number(self) -> u32 { @periods }
  fn enable(self) {}
  fn disable(self) {}
  fn trip(self) {}
  fn is_tripped(self) -> Bool { false }
  fn clear_trip(self) {}
}

// Does one period's work, and returns a number that depends on the reading.
fn run_period(edit driver: Driver, edit registers: Registers, amplitude: u16, angle: u16) -> Int {
  registers.periods = registers.periods +% 1
  with Bridge = edit registers {
    reading = driver.read_currents()
    driver.set_voltage(amplitude, angle)
    match reading {
      :all_three(currents) => currents.a - currents.b
      :only_one(_, microamps) => microamps
      :unmeasured => 0
    }
  }
}

// Runs every angle, in a scattered order, and returns a sum of the readings.
fn sweep(edit driver: Driver, edit registers: Registers, amplitude: u16) -> Int {
  var total = 0, angle: u16 = 0
  for _ in 0..65_536 {
    angle = angle *% 25_173 +% 13_849
    total += run_period(edit driver, edit registers, amplitude, angle)
  }

  total
}

// A mean would hide one slow angle, so this times a single voltage. It's held for four periods,
// which is long enough for its samples to come back, and for a clock that counts microseconds.
// Another process can make any one try slow, but slow code makes them all slow.
fn is_in_budget(
  edit driver: Driver,
  edit registers: Registers,
  edit checksum: Int,
  amplitude: u16,
  angle: u16,
) -> Bool {
  for attempt in 0..100 {
    started = Clock.monotonic()
    for _ in 0..4 {
      checksum += run_period(edit driver, edit registers, amplitude, angle)
    }

    if (Clock.monotonic() - started).float_seconds() * 1e9 <= 4.0 * budget_ns { return true }

    // A shared machine can be slow for tens of milliseconds, so the tries spread over a second.
    _ = Timer.sleep(200us * attempt)
  }

  false
}

fn is_fast_enough(band: Band?) -> Bool {
  sensor = Sensor { zero_code: 2048, highest_code: 4095, microamps_per_code: 10_000 }

  // Those codes can't reach this limit, so the whole check is timed and never trips.
  var driver =
    Driver(Timing(5000, 100, 250, 50), sensor, limit_microamps: 41_000_000, band_microamps: band)
  var registers = Registers {}
  with Bridge = edit registers { driver.start() }

  var checksum = 0, slowest_ns = 0.0
  for step in 0..16 {
    amplitude = u16(step * 4369)
    for angle in 0..65_536 {
      if not is_in_budget(edit driver, edit registers, edit checksum, amplitude, u16(angle)) {
        Console.print("amplitude {amplitude} at angle {angle} takes over {budget_ns} ns a period")
        return false
      }
    }

    started = Clock.monotonic()
    for _ in 0..16 { checksum += sweep(edit driver, edit registers, amplitude) }

    elapsed = Clock.monotonic() - started
    slowest_ns = max(slowest_ns, elapsed.float_seconds() * 1e9 / (16.0 * 65_536.0))
  }

  Console.print(
    "{slowest_ns.to_fixed(1)} ns a period, at the slowest of 16 amplitudes (checksum {checksum})"
  )
  slowest_ns <= budget_ns
}

fn main() -> u8 {
  Console.print("With no band:")
  if not is_fast_enough(none) { return 1 }

  // The readings fall on both sides of this band.
  Console.print("With a band:")
  if is_fast_enough(10_000_000) { 0 } else { 1 }
}
