// Drives a three-wire motor, and measures all three currents with one sensor.

pub module

must not panic

import ./core/currents
import ./core/modulation
import ./core/settings
import ./core/timing

pub type Ticks = timing.Ticks

pub type Timing = timing.Timing
pub type BadTiming = timing.BadTiming
pub type Wire = modulation.Wire
pub type Amplitude = modulation.Amplitude
pub type Angle = modulation.Angle
pub type Settings = settings.Settings
pub type Leg = settings.Leg
pub type Sensor = currents.Sensor
pub type Codes = currents.Codes
pub type Currents = currents.Currents
pub type Reading = currents.Reading

// The hardware: a timer that runs freely, six switches, a converter, and a latch. The switches
// follow the timer only while they're enabled and the latch is clear. Otherwise all six are off. A
// board begins with them disabled.
pub port Bridge {
  // The timer takes the settings whole when its next period starts, and repeats them until it has
  // others.
  load(settings: Settings)

  // The converter's results from the last period that has ended.
  codes() -> Codes

  // It goes up by one as each period starts, and wraps around.
  period_number() -> u32

  // Enables the switches when the next period starts.
  enable()

  // Disables them at once, and cancels an `enable` that's waiting.
  disable()

  // Sets the latch. This has to be safe in the middle of any other operation.
  trip()
  is_tripped() -> Bool

  // Clears the latch, unless the current is still too high.
  clear_trip()
}
